"""Finds where a file binds its top-level names, to refuse any whose meaning isn't certain."""

import ast
from collections import defaultdict

from stet import Refusal


class Bindings:
    def __init__(self, tree):
        self.places = defaultdict(list)
        self.note(tree)
        for node in ast.walk(tree):
            if isinstance(node, ast.Global):
                for name in node.names:
                    self.places[name].append(node)

    def note(self, node):
        match node:
            case ast.FunctionDef(name) | ast.AsyncFunctionDef(name) | ast.ClassDef(name):
                self.places[name].append(node)
                for part in ast.iter_child_nodes(node):
                    if not isinstance(part, ast.stmt):  # What the body binds is local, but not a default's `:=`.
                        self.note(part)
                return
            case (
                ast.Name(name, ast.Store() | ast.Del())
                | ast.ExceptHandler(name=name)
                | ast.MatchAs(name=name)
                | ast.MatchStar(name)
                | ast.MatchMapping(rest=name)
            ):
                self.places[name].append(node)
            case ast.alias(name, alias):
                self.places[alias or name.partition(".")[0]].append(node)
        for child in ast.iter_child_nodes(node):
            self.note(child)

    def check_unchanged(self, name, definition):
        """Refuses a name that may stand for something else by the time it's used. A builtin has no definition."""
        later_imports = [node for node in self.places["*"] if not definition or node.lineno >= definition.lineno]
        other_builtins = [] if definition else self.places["__builtins__"]
        for node in self.places[name] + later_imports + other_builtins:
            if node is not definition:
                raise Refusal(node.lineno, f"`{name}` may be changed here, so its meaning isn't certain")
