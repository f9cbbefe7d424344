"""What the names at the top of a file stand for."""

import ast

from stet import Refusal

from .bindings import Bindings
from .constants import Constants
from .decoding import parse


class Module:
    def __init__(self, source):
        tree = parse(source)
        self.functions = {node.name: node for node in tree.body if isinstance(node, ast.FunctionDef)}
        self.bindings = Bindings(tree)
        self.constants = Constants(tree, self.bindings)

    def choose_function(self, name):
        functions = self.functions
        if not functions:
            raise Refusal(None, "there's no function at the top level of this file")
        if name is None and len(functions) == 1:
            [name] = functions
        if name not in functions:
            raise Refusal(None, f"name one of these with --function: {', '.join(functions)}")
        self.bindings.check_unchanged(name, functions[name])
        return functions[name]
