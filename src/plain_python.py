"""The Python side of plain_python.stet. It judges script.py, so it must share no code with it."""

import contextlib
import io


def evaluate(source: str, expressions: list[str]) -> list[str]:
    names = {}
    exec(compile(source, "source", "exec", optimize=0), names)
    return [answer(compile(expression, "expression", "eval"), names) for expression in expressions]


def answer(code, names):
    try:
        with contextlib.redirect_stdout(io.StringIO()):
            return f"returns {eval(code, names)!r}"
    except Exception:
        return "raises an exception"
