"""The Python side of script.stet. It puts together the jobs in script_jobs/."""

from __future__ import annotations

import functools
import warnings

from script_jobs.decoding import decode_lines
from script_jobs.module import Module
from script_jobs.running import Runner
from script_jobs.syntax import constant, literal_constant
from script_jobs.translating import Translation
from stet import Constant, Default, Function, PassedName, Refusal, Run

warnings.simplefilter("ignore")  # The style of a script, or of an outcome, isn't our business.


class Script:
    def __init__(self, lines, translation, runner):
        self.lines = lines
        self.translation = translation
        self.runner = runner

    @staticmethod
    def load(source: bytes, name: str | None, by_sign: bool, passed: list[PassedName]) -> Script:
        names = {each.parameter: each.name for each in passed}
        try:
            module = Module(source)
            lines = decode_lines(source)
            translation = Translation(module, module.choose_function(name), by_sign, names)

            # This comes last, so that only code that has been understood can be run.
            return Script(lines, translation, Runner(translation, lines))
        except (RecursionError, MemoryError):
            raise Refusal(None, "the code is nested too deeply") from None

    def function(self) -> Function:
        return self.translation.function

    def defaults(self) -> list[Default | None]:
        return self.translation.defaults

    def print_lines(self) -> list[int]:
        return sorted(self.translation.uses.print_lines)

    def source_lines(self) -> list[str]:
        return [line.expandtabs(4) for line in self.lines]

    def run(self, elections: list[list[int]]) -> list[Run]:
        return self.runner.run(elections)

    def quoted_lines(self, votes: list[int]) -> list[int]:
        return self.runner.quoted_lines(votes)

    def call_text(self, votes: list[int]) -> str:
        return self.runner.call_text(votes)


def parse_literal(code: str) -> Constant | None:
    return literal_constant(code)


@functools.lru_cache(maxsize=4096)  # Each branch that gets to an expression asks for it again.
def work_out(code: str) -> Constant | None:
    try:
        return constant(eval(code, {}))
    except (OverflowError, SyntaxError):  # Python won't read a number of thousands of digits.
        return None
