"""Runs a copy of a function that has been translated, and notes which of its statements ran."""

import ast
import builtins
import copy

from stet import Outcome, Run

from .syntax import BUILTINS, constant, parameters_of

# The variable in which a call notes what it runs. It isn't an identifier, so no script can name it.
NOTES = "<notes>"


class Runner:
    def __init__(self, translation, lines):
        definition, passed, uses = translation.definition, translation.passed, translation.uses
        self.name = definition.name
        self.parameters = parameters_of(definition)
        self.passed_at = sorted((self.parameters.index(parameter), text) for parameter, text in passed.items())
        allowed = {name: getattr(builtins, name) for name in BUILTINS}
        self.names = {"__builtins__": {**allowed, "print": print_nothing}, **uses.named_values}
        helpers = uses.helpers.values()
        definitions = [definition, *helpers]

        # The search makes many calls, so they note only what it takes to say where they end.
        self.searching_code = compile_noting(definitions, {node: node.lineno for node in statements_of(definition)})
        self.quoting_code = compile_noting(definitions, quotes_of(definition, helpers, lines))

    def run(self, elections):
        return [Run(votes, lines[-1], outcome) for votes, lines, outcome in self.calls(self.searching_code, elections)]

    def quoted_lines(self, votes):
        [(_, quotes, _)] = self.calls(self.quoting_code, [votes])
        lines = {(is_helper, line) for is_helper, first, last in set(quotes) for line in range(first, last + 1)}
        return [line for _, line in sorted(lines)]

    def call_text(self, votes):
        arguments = (f"{parameter}={value!r}" for parameter, value in zip(self.parameters, self.arguments(votes)))
        return f"{self.name}({', '.join(arguments)})"

    def arguments(self, votes):
        arguments = list(votes)
        for at, name in self.passed_at:
            arguments.insert(at, name)
        return arguments

    def calls(self, code, elections):
        """Gives each election, with the notes that its call made and its outcome."""
        names = dict(self.names)
        exec(code, names)
        function = names[self.name]
        for votes in elections:
            notes = names[NOTES] = []
            arguments = self.arguments(votes) if self.passed_at else votes
            try:
                result = function(*arguments)
            except Exception:
                yield votes, notes, Outcome.error
            else:
                yield votes, notes, Outcome.fixed(constant(result, may_overflow=True))


def print_nothing(*values, sep=" ", end="\n"):
    """Stands in for print. It still makes the text, as that raises an exception for a number that's too long."""
    for value in values:
        str(value)


def statements_of(definition):
    return [node for node in ast.walk(definition) if isinstance(node, ast.stmt) and node is not definition]


def quotes_of(function, helpers, lines):
    """What to quote for each node that runs: whether it's a helper's, and its first and last lines."""
    quotes = {helper: (True, helper.lineno, helper.lineno) for helper in helpers}
    for definition in [function, *helpers]:
        for node in statements_of(definition):
            last = colon_line(node.test, lines) if isinstance(node, ast.If) else node.end_lineno
            quotes[node] = (definition is not function, node.lineno, last)
        if ast.get_docstring(definition) is not None:
            del quotes[definition.body[0]]
    return quotes


def colon_line(test, lines):
    """The ast doesn't have the colon after a test, but there can be no string between the two."""
    line = test.end_lineno
    rest = lines[line - 1].encode()[test.end_col_offset :]
    while b":" not in rest.partition(b"#")[0]:
        line += 1
        rest = lines[line - 1].encode()
    return line


def compile_noting(definitions, notes):
    tree = ast.Module([Runnable(notes).visit(definition) for definition in definitions], type_ignores=[])
    return compile(ast.fix_missing_locations(tree), "script", "exec", dont_inherit=True, optimize=0)


class Runnable(ast.NodeTransformer):
    """Copies a function, without the parts that Translator doesn't look at.

    Those are annotations, defaults and the details of exceptions, and they could hold any code.
    Each statement or function that has a constant in `notes` adds it to the call's notes as it starts.
    """

    def __init__(self, notes):
        self.notes = notes

    def visit_FunctionDef(self, node):
        parameters = [ast.arg(name) for name in parameters_of(node)]
        function = copy.copy(node)
        function.args = ast.arguments(posonlyargs=parameters, args=[], kwonlyargs=[], kw_defaults=[], defaults=[])
        function.returns = None
        function.body = self.note(node) + self.block(node.body)
        return function

    def block(self, statements):
        return [part for statement in statements for part in [*self.note(statement), self.visit(statement)]]

    def note(self, node):
        if node not in self.notes:
            return []
        append = ast.Attribute(ast.Name(NOTES, ast.Load()), "append", ast.Load())
        return [ast.Expr(ast.Call(append, [ast.Constant(self.notes[node])], []))]

    def generic_visit(self, node):
        return node  # Expressions are run just as they're written.

    def visit_If(self, node):
        return ast.If(node.test, self.block(node.body), self.block(node.orelse))

    def visit_AnnAssign(self, node):
        return ast.Assign([node.target], node.value)

    def visit_Assert(self, node):
        return ast.Assert(node.test)

    def visit_Raise(self, node):
        return ast.Assert(ast.Constant(False))
