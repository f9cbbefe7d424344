"""Works out the constants at the top of a file, without running any of its other code."""

import ast
import math
from collections import namedtuple
from operator import neg, pos

from stet import Refusal

from .syntax import MAX_DEPTH, OPERATORS, constant, literal_constant

# About how many digits, characters and items a constant may be worked out to. Each line of a file could double that.
MAX_CONSTANT_SIZE = 100_000

SIGNS = {ast.UAdd: pos, ast.USub: neg}

# Where a name is first assigned at the top level, and what that makes it. The meaning is an ast.Constant with its
# value, a Refusal that's kept until the name is used, or None if the name is set by other code.
Assignment = namedtuple("Assignment", ["target", "meaning"])


class OtherCode(Exception):
    """An assignment at the top of the file doesn't make a constant."""


class Constants:
    def __init__(self, tree, bindings):
        self.bindings = bindings
        self.assignments = {}
        for statement in tree.body:
            match statement:
                case ast.Assign(targets, value):
                    self.note(statement.lineno, targets, value)
                case ast.AnnAssign(target, value=value):
                    self.note(statement.lineno, [target], value)

    def write_out_or_refuse(self, node, as_file_runs=False):
        """Gives a constant's value, as a literal, in place of its name. Any other node is given back.

        The script is refused if the name may be bound again, or if working out its value went wrong. A name in a
        default or in another constant is looked up `as_file_runs`, so it has to be a constant that's set by then.
        """
        if not isinstance(node, ast.Name):
            return node
        target, meaning = self.assignments.get(node.id, (None, None))
        if target:
            self.bindings.check_unchanged(node.id, target)
        if isinstance(meaning, Refusal):
            raise meaning
        if as_file_runs and (meaning is None or target.lineno > node.lineno):
            raise Refusal(node.lineno, f"`{node.id}` isn't a constant that's been set by this point")
        return meaning or node

    def note(self, line, targets, node):
        values, problem = {}, None
        try:
            value = self.fixed_value(node)
            values = {name: ast.Constant(part) for target in targets for name, part in unpacked(target, value)}
        except OtherCode:
            pass
        except Refusal as refusal:
            problem = refusal
        except (ArithmeticError, TypeError, ValueError):
            problem = Refusal(line, "working out this constant raises an exception")
        for name in (part for target in targets for part in ast.walk(target) if is_assigned_name(part)):
            self.assignments.setdefault(name.id, Assignment(name, values.get(name.id, problem)))

    def fixed_value(self, node):
        if literal_constant(node) is not None:
            return ast.literal_eval(node)
        match node:
            case ast.Name():
                return self.write_out_or_refuse(node, as_file_runs=True).value
            case ast.Tuple(items):
                value = tuple(self.fixed_value(item) for item in items)
            case ast.UnaryOp(sign, operand) if type(sign) in SIGNS:
                value = SIGNS[type(sign)](self.fixed_value(operand))
            case ast.BinOp(left, kind, right) if type(kind) in OPERATORS:
                x, y = self.fixed_value(left), self.fixed_value(right)
                if not (is_number(x) and is_number(y) or isinstance(x, str) and isinstance(kind, ast.Add)):
                    raise OtherCode
                value = OPERATORS[type(kind)].apply(x, y)
            case _:
                raise OtherCode
        if size_of(value, node.lineno) > MAX_CONSTANT_SIZE:
            raise Refusal(node.lineno, "this constant is too large to check")
        return value


def is_number(value):
    return isinstance(value, int | float)


def is_assigned_name(node):
    return isinstance(node, ast.Name) and isinstance(node.ctx, ast.Store)


def unpacked(target, value):
    """Gives each name that the target binds, with its part of the value."""
    match target:
        case ast.Name(name) if constant(value) is not None:
            return [(name, value)]
        case ast.Tuple(targets) | ast.List(targets) if isinstance(value, tuple):
            if not any(isinstance(part, ast.Starred) for part in targets):
                return [pair for part, item in zip(targets, value, strict=True) for pair in unpacked(part, item)]
    raise OtherCode


def size_of(value, line, depth=0):
    """About how many digits, characters and items the value has."""
    match value:
        case tuple() if depth >= MAX_DEPTH:
            raise Refusal(line, "this tuple is nested too deeply")
        case tuple():
            return 1 + sum(size_of(item, line, depth + 1) for item in value)
        case str():
            return 1 + len(value)
        case int():
            return 1 + int(value.bit_length() * math.log10(2))
    return 1
