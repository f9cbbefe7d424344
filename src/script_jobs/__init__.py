"""The jobs that script.py puts together, with a module for each."""
