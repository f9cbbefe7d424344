"""Translates a function's ast into the types of syntax.stet, and refuses anything that it doesn't know."""

import ast
import itertools
import math
import re
from contextlib import contextmanager

from stet import Action, Builtin, Default, Expression, Function, Refusal, Statement, Step, Target

from .syntax import BUILTINS, MAX_DEPTH, OPERATORS, RELATIONS, constant, parameters_of

# A helper is translated again at each call, so a short file can have any number of statements and expressions.
MAX_PIECES = 100_000


class Translation:
    """A function as Stet sees it. `passed` has the parameters that get a name in each call."""

    def __init__(self, module, definition, by_sign, passed):
        for parameter in passed:
            if parameter not in parameters_of(definition):
                raise Refusal(None, f"the function has no parameter named {parameter}")
        self.definition = definition
        self.passed = passed
        self.defaults = defaults_of(module, definition, passed)
        self.uses = Uses()
        translator = Translator(module, self.uses, definition)
        if by_sign:
            return_signs(definition, translator.write_out_or_refuse)
        self.function = with_names(translator.function(), passed, definition.lineno)


class Uses:
    """What a function and its helpers have been found to use."""

    def __init__(self):
        self.helpers = {}
        self.named_values = {}
        self.print_lines = set()


def defaults_of(module, definition, passed):
    """Gives an item for each count. Parameters before the first default have no node."""
    parameters = parameters_of(definition)
    nodes = definition.args.defaults + definition.args.kw_defaults
    nodes = [None] * (len(parameters) - len(nodes)) + nodes
    return [node and default_count(module, node) for name, node in zip(parameters, nodes) if name not in passed]


def default_count(module, node):
    match module.constants.write_out_or_refuse(node, as_file_runs=True):
        case ast.Constant(int(count)) if count >= 0:
            return Default(node.lineno, int(count))
    raise Refusal(node.lineno, "parameters are counts, so a default has to be a whole number")


def return_signs(definition, write_out):
    """Changes each `return x` to `return (x > 0) - (x < 0)`."""
    for node in list(ast.walk(definition)):
        match node:
            case ast.Return(value) if value and not is_none(write_out(value)):
                above, below = (ast.Compare(value, [test], [ast.Constant(0)]) for test in [ast.Gt(), ast.Lt()])
                node.value = ast.BinOp(above, ast.Sub(), below)
                ast.fix_missing_locations(node)


def with_names(function, passed, line):
    """Turns each parameter that's passed a name into a variable that starts with it."""
    counts = [parameter for parameter in function.parameters if parameter not in passed]
    actions = [Action.assign([Target.variable(parameter)], literal(name)) for parameter, name in passed.items()]
    return Function(function.name, counts, [Statement(line, action) for action in actions] + function.body)


class Translator:
    """Translates one function."""

    def __init__(self, module, uses, definition, caller=None):
        self.module = module
        self.uses = uses
        self.active = [*caller.active, definition] if caller else [definition]
        self.definition = definition
        self.parameters = parameters_of(definition)
        self.locals = {*self.parameters, *assigned_names(definition)}
        self.depth = caller.depth + 1 if caller else 0
        self.pieces = caller.pieces if caller else itertools.count(1)

    def count_piece(self):
        if next(self.pieces) > MAX_PIECES:
            raise Refusal(None, "the function is too large to check, with its helpers written out")

    @contextmanager
    def nested(self, node):
        self.depth += 1
        if self.depth > MAX_DEPTH:
            raise Refusal(node.lineno, "the code is nested too deeply")
        yield
        self.depth -= 1

    def function(self):
        definition, arguments = self.definition, self.definition.args
        if definition.decorator_list:
            raise Refusal(definition.decorator_list[0].lineno, "a decorator isn't supported")
        if arguments.vararg or arguments.kwarg:
            raise Refusal(definition.lineno, "each parameter needs a name of its own, with no * or **")
        body = self.block(definition.body)
        check_unread_parts(definition)
        return Function(definition.name, self.parameters, body)

    def block(self, nodes):
        return [Statement(node.lineno, action) for node in nodes for action in self.actions(node)]

    def actions(self, node):
        self.count_piece()
        match node:
            case ast.Expr(ast.Call(ast.Name("print"), values, keywords)) if not self.defines("print"):
                self.module.bindings.check_unchanged("print", None)
                self.uses.print_lines.add(node.lineno)
                return self.printing(values, keywords)
        return [self.action(node)]

    def defines(self, name):
        return name in self.locals or name in self.module.functions

    def write_out_or_refuse(self, node):
        """Reads a name as a constant, unless one of the function's variables hides it, and notes that it's used."""
        if not isinstance(node, ast.Name) or node.id in self.locals:
            return node
        written = self.module.constants.write_out_or_refuse(node)
        if isinstance(written, ast.Constant):
            self.uses.named_values[node.id] = written.value
        return written

    def printing(self, values, keywords):
        """Gives an action for each value. The fixed words are left out, so that they can't affect the verdict."""
        for keyword in keywords:
            if keyword.arg not in ("sep", "end") or not is_quoted_text(self.write_out_or_refuse(keyword.value)):
                raise Refusal(keyword.lineno, "print's only keywords are `sep=` and `end=`, with quoted text")
        parts = [part for value in values for part in (value.values if isinstance(value, ast.JoinedStr) else [value])]
        return [self.printed(part) for part in parts if not is_quoted_text(part)] or [Action.skip]

    def printed(self, node):
        match node:
            case ast.FormattedValue(value, conversion=-1, format_spec=None):
                return Action.print(self.expression(value), False)
            case ast.FormattedValue(value, conversion=-1, format_spec=spec) if is_printable_format(spec):
                return Action.print(self.expression(value), True)
            case ast.FormattedValue(value):
                raise Refusal(value.lineno, "print's only formats are `{x:.1f}` and `{x:.1%}`, with any one digit")
        return Action.print(self.expression(node), False)

    def action(self, node):
        match node:
            case ast.Return(value):
                return Action.give(self.expression(value) if value else literal(None))
            case ast.If(test, yes, no):
                with self.nested(node):
                    return Action.fork(self.expression(test), self.block(yes), self.block(no))
            case ast.Assign(targets, value):
                return Action.assign([self.target(target) for target in targets], self.expression(value))
            case ast.AnnAssign(ast.Name() as target, value=value) if value:
                return Action.assign([self.target(target)], self.expression(value))
            case ast.AugAssign(ast.Name(name) as target, operator, value) if type(operator) in OPERATORS:
                total = Expression.arithmetic(Expression.variable(name), [self.step(operator, value)])
                return Action.assign([self.target(target)], total)
            case ast.Raise():
                return Action.throw
            case ast.Assert(test):
                return Action.fork(self.expression(test), [], [Statement(node.lineno, Action.throw)])
            case ast.Pass() | ast.Expr(ast.Constant()):
                return Action.skip
            case ast.For() | ast.While():
                raise Refusal(node.lineno, "the function has a loop")
        raise unsupported(node)

    def target(self, node):
        match node:
            case ast.Name(name):
                return Target.variable(name)
            case ast.Tuple(items):
                with self.nested(node):
                    return Target.tuple([self.target(item) for item in items])
        raise unsupported(node)

    def expression(self, node):
        self.count_piece()
        with self.nested(node):
            match node:
                case ast.Constant(value) if constant(value) is not None:
                    return literal(value)
                case ast.Name(name):
                    return self.variable(node, name)
                case ast.Tuple(items):
                    return Expression.tuple(self.expressions(items))
                case ast.JoinedStr(parts):
                    return Expression.arithmetic(literal(""), [self.step(ast.Add(), part) for part in parts])
                case ast.FormattedValue(value, conversion=-1, format_spec=None):
                    return Expression.builtin(Builtin.str, [self.expression(value)])
                case ast.FormattedValue(value):  # Before Python 3.12, its own line is where the whole string starts.
                    raise Refusal(value.lineno, "a format, such as `{x:.1f}` or `{x!r}`, isn't supported")
                case ast.Subscript(items, position):
                    return Expression.item(self.expression(items), self.expression(position))
                case ast.Call(ast.Name("print")) if not self.defines("print"):
                    raise Refusal(node.lineno, "print has to be a statement of its own, as its value can't be used")
                case ast.Call(ast.Name(name), arguments, keywords=[]) if name not in self.locals:
                    return self.call(node, name, arguments)
                case ast.BinOp(op=operator) if type(operator) in OPERATORS:
                    return self.arithmetic(node)
                case ast.UnaryOp(ast.USub()) if (value := self.signed_float(node)) is not None:
                    return literal(value)
                case ast.UnaryOp(ast.USub(), operand):
                    return Expression.arithmetic(literal(0), [self.step(ast.Sub(), operand)])
                case ast.UnaryOp(ast.UAdd(), operand):
                    return Expression.arithmetic(literal(0), [self.step(ast.Add(), operand)])
                case ast.UnaryOp(ast.Not(), operand):
                    return negation(self.expression(operand))
                case ast.BoolOp(ast.And(), operands):
                    return Expression.all_of(self.expressions(operands))
                case ast.BoolOp(ast.Or(), operands):
                    return Expression.any_of(self.expressions(operands))
                case ast.IfExp(test, yes, no):
                    return Expression.choice(*self.expressions([test, yes, no]))
                case ast.Compare(first, relations, rest):
                    links = zip([first, *rest], relations, rest)
                    return Expression.all_of([self.comparison(node, *link) for link in links])
            raise unsupported(node)

    def expressions(self, nodes):
        return [self.expression(node) for node in nodes]

    def signed_float(self, node):
        """Returns None unless this is a plain float, after any number of minus signs."""
        match self.write_out_or_refuse(node):
            case ast.Constant(float(value)) if math.isfinite(value):
                return value
            case ast.UnaryOp(ast.USub(), operand) if (value := self.signed_float(operand)) is not None:
                return -value
        return None

    def variable(self, node, name):
        if name in self.locals:
            return Expression.variable(name)
        match self.write_out_or_refuse(node):
            case ast.Constant(value):
                return literal(value)
        raise Refusal(node.lineno, f"`{name}` isn't a variable of the function's, or a plain constant of the file's")

    def call(self, node, name, arguments):
        if name in self.module.functions:
            helper = self.uses.helpers[name] = self.module.functions[name]
            self.module.bindings.check_unchanged(name, helper)
            if helper in self.active:
                raise Refusal(node.lineno, f"`{name}` calls itself, which is a loop")
            function = Translator(self.module, self.uses, helper, caller=self).function()
            if len(arguments) != len(function.parameters) or helper.args.kwonlyargs:
                raise Refusal(node.lineno, f"each of the arguments of `{name}` has to be given, in order")
            return Expression.call(function, self.expressions(arguments))
        if name in BUILTINS:
            self.module.bindings.check_unchanged(name, None)
            if len(arguments) == 1:
                arguments = [as_tuple(arguments[0])]
            return Expression.builtin(BUILTINS[name], self.expressions(arguments))
        raise unsupported(node)

    def step(self, operator, operand):
        return Step(OPERATORS[type(operator)].in_stet, self.expression(operand))

    def arithmetic(self, node):
        """Unrolls `a + b + c`, so that a long sum isn't a deep tree."""
        steps = []
        while isinstance(node, ast.BinOp) and type(node.op) in OPERATORS:
            steps.append(self.step(node.op, node.right))
            node = node.left
        return Expression.arithmetic(self.expression(node), steps[::-1])

    def comparison(self, node, left, relation, right):
        match relation, self.write_out_or_refuse(right):
            case ast.Is(), ast.Constant(None):
                relation = ast.Eq()
            case ast.IsNot(), ast.Constant(None):
                relation = ast.NotEq()
            case ast.In() | ast.NotIn(), _:
                with self.nested(node):
                    is_in = Expression.builtin(Builtin.is_in(node.lineno), self.expressions([left, as_tuple(right)]))
                return is_in if isinstance(relation, ast.In) else negation(is_in)
        if type(relation) not in RELATIONS:
            raise unsupported(node)
        left, right = self.expressions([left, right])
        return Expression.comparison(left, RELATIONS[type(relation)], right, node.lineno)


def assigned_names(definition):
    """A comprehension's variables aren't among these, since they belong to the comprehension."""
    for node in ast.walk(definition):
        match node:
            case ast.Assign(targets):
                yield from (part.id for target in targets for part in ast.walk(target) if isinstance(part, ast.Name))
            case ast.AnnAssign(ast.Name(name)) | ast.AugAssign(ast.Name(name)):
                yield name


def check_unread_parts(definition):
    """Even in a message that's never shown, `yield` makes a generator and `:=` makes a name local."""
    for node in ast.walk(definition):
        if isinstance(node, ast.Yield | ast.YieldFrom | ast.NamedExpr):
            raise unsupported(node)


def unsupported(node):
    try:
        code = ast.unparse(node).partition("\n")[0]
    except ValueError:  # Python won't print a number of thousands of digits.
        return Refusal(node.lineno, "this code isn't supported")
    return Refusal(node.lineno, f"`{code}` isn't supported")


def literal(value):
    return Expression.constant(constant(value))


def negation(expression):
    return Expression.choice(expression, literal(False), literal(True))


def as_tuple(node):
    """A list that's only looked through, as in `max([a, b])`, acts just like a tuple."""
    return ast.copy_location(ast.Tuple(node.elts, ast.Load()), node) if isinstance(node, ast.List) else node


def is_none(node):
    return isinstance(node, ast.Constant) and node.value is None


def is_quoted_text(node):
    return isinstance(node, ast.Constant) and isinstance(node.value, str) and constant(node.value) is not None


def is_printable_format(spec):
    match spec:
        case ast.JoinedStr([ast.Constant(text)]):
            return re.fullmatch(r"\.[0-9][f%]", text) is not None
    return False
