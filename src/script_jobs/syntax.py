"""What every job needs to know of the part of Python that syntax.stet can express."""

import ast
import math
from collections import namedtuple
from operator import add, floordiv, mod, mul, sub, truediv

from stet import Builtin, Constant, Operator, Relation

# A tree that's much deeper can't be passed to Stet.
MAX_DEPTH = 50

# An operator as Stet knows it, and the function that works it out in Python.
Arithmetic = namedtuple("Arithmetic", ["in_stet", "apply"])

OPERATORS = {
    ast.Add: Arithmetic(Operator.add, add),
    ast.Sub: Arithmetic(Operator.subtract, sub),
    ast.Mult: Arithmetic(Operator.multiply, mul),
    ast.Div: Arithmetic(Operator.divide, truediv),
    ast.FloorDiv: Arithmetic(Operator.floor_divide, floordiv),
    ast.Mod: Arithmetic(Operator.remainder, mod),
}
RELATIONS = {
    ast.Lt: Relation.less,
    ast.LtE: Relation.at_most,
    ast.Eq: Relation.equal,
    ast.NotEq: Relation.not_equal,
    ast.GtE: Relation.at_least,
    ast.Gt: Relation.greater,
}
BUILTINS = {name: getattr(Builtin, name) for name in ["abs", "min", "max", "sum", "int", "round", "str"]}


def constant(value, may_overflow=False):
    """Returns the Constant for a Python value, or None if there's no such Constant."""
    match value:
        case None:
            return Constant.nothing
        case bool():
            return Constant.truth(value)
        case int():
            return Constant.whole(value)
        case float() if may_overflow or math.isfinite(value):
            return Constant.fraction(repr(value))
        case str() if not any("\ud800" <= char <= "\udfff" for char in value):
            return Constant.text(value)
        case tuple() if None not in (items := [constant(item, may_overflow) for item in value]):
            return Constant.tuple(items)
    return None


def literal_constant(code):
    """Returns the Constant for a literal, which may be text or a node, or None if the code isn't one."""
    try:
        value = ast.literal_eval(code)
    except Exception:  # It raises more kinds than its manual lists.
        return None
    return constant(value)


def parameters_of(definition):
    arguments = definition.args
    return [argument.arg for argument in arguments.posonlyargs + arguments.args + arguments.kwonlyargs]
