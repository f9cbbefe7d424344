# Notes

## Rules that must always hold
1. A function is never called even if some vote counts would show it to be biased, in a name or in a number.
2. Every reported bias comes with vote counts for which swapping the candidates fails to swap the result.
3. A difference with no such example is reported as undecided: never as a bias, and never as even.
4. Reordering the terms of a whole-number sum never changes the verdict, even inside a result.
5. Code that the checker doesn't understand is refused, with its line, and is never run or skipped over.
6. When a function is called even, every result that any counts can give is either paired or listed. With `--names` or `--tallies`, "paired" means that it has a name, or is a tuple of nothing but tallies.
7. Apart from docstrings and `def` lines, an example quotes every statement that ran in its call, and no other.
8. Swapping a result changes only its names and the places of its tallies, and swapping it twice gives it back.
9. Apart from quoted lines of code, nothing that a script prints appears in the checker's output.
10. Changing the fixed words that a script prints never changes the verdict.
11. An example never shows the same text for what a call should return and what it does return.
12. No control character in a script reaches the terminal.
13. Naming a value as a constant never changes the verdict. That's about values, and not the arithmetic that gives them. Overflow inside a function is judged step by step, so `1e308 / 10` there leaves it undecided, where a constant that holds the same arithmetic, or its value `1e307`, can be even.

For a function that has floats, or that prints a calculated number or writes one as text, these are about counts below 2^63.

## Other rules
These add to SPEC.md and README.md.

### Parameters and the command line
- A parameter of neither candidate's can't be compared with text or `None` even as an item of two tuples that are compared. A comparison that no branch reaches, as under `if False`, doesn't count. Any arithmetic or builtin makes the parameter a calculated value, even `quorum + 0` or `max(quorum, 10)`. But `min` and `max` hand it on if it's an item of a tuple that they choose, or is only compared with others like it.
- A count that has a default is still tried with every value. The default is refused unless it's a whole number from 0 up, written out or as a constant that's set above the `def`.
- A parameter that `--names` fills may have any default. It's refused if it doesn't exist, is named again there or in `--inputs`, or if the pair's other name has none.
- `--names` and `--tallies` can't be given with `--by-sign`. A name is refused if it isn't one word, and a position if it's negative. Neither may be given twice.
- If a function gives neither of a pair of outcomes or names, it's refused, as that's likely a misspelling. If it gives only one, it's checked, and the report says so. It's also refused if no result has both items of a `--tallies`.

### Results
- `True`, `1` and `1.0` are three different outcomes. An exception belongs to neither candidate, so raising one for only one of them is a bias.
- In a name, an accent or a vowel sign belongs to the letter before it. Two ways to encode one, as in Zoë, are two names.
- `--tallies` does nothing to a result that lacks either item, and nothing to a tuple inside a result. An empty tuple is listed.
- Two calculated numbers match if their sums are the same, or the conditions make them equal without multiplying. So in a tie `a` matches `b` and `a // 2` matches `b // 2`, but `a * c` and `b * c` leave the function undecided. A calculated number can match a fixed one, or digits in a text.
- A float that's worked out from no counts, such as `0.1 + 0.2`, is a fixed number, and the same as its value written out. Returning it is refused without `--by-sign`, unless it's worked out in a constant. `int` or `round` of one is a fixed whole number.
- If a number may overflow a float, no branch counts as matched. A number that's printed with a format counts as a float. The same goes for a number that's printed or written as text and may have more than 4,300 digits. That's judged from the sizes of the numbers alone, even if a test such as `if a < 100` rules it out.

### What's accepted
- `True` and `False` aren't whole numbers in text that's built, but they are numbers for a print's format. `{x:d}`, `{x!r}` and `{x=}` count as formats, and `{x=:.1f}` is taken as `x={x:.1f}`. An f-string that's joined by `+`, chosen by `if` or nested in another isn't passed straight to `print`.
- `sep=` and `end=` may be a constant that holds text, but not an f-string or `None`. A keyword that's refused is given its own line.
- Annotations, what a `raise` raises and an `assert`'s message may hold any code but `yield` and `:=`, which would change the rest of the function. As they aren't read, a print there isn't noted, and a helper that's only called there is neither noted nor quoted.
- A constant's arithmetic may have signs and brackets, and one line may set several, as `A = B = 1` does. If any part of that line is refused, so is each of its names, but only where one is used. `*` on text, `+` on tuples, `*REST` and a value that's `inf` or `nan` are refused. So is one that's worked out to more than about 100,000 digits, characters or items, as each line could double it.
- `import *` may bind any name again, so a file that has one can't use a builtin, or a function or a constant that's above it.
- A file is refused if its encoding changes what ASCII characters mean, as UTF-7 does.
- Code that's nested more than 50 deep is refused, and so is code that builds a tuple that deep. A function is too large if it has more than 100,000 statements and expressions once its helpers are written out, or if its branches take more than 256 MB or a minute to find. That minute, and the one for matching, are of the processor's time. A printed value adds branches only if it may raise an exception.

### The report
- There's one example for each line and outcome at which an unmatched branch ends, and other branches that end the same way aren't listed. If a call's result fits two outcomes of its line, such as `0` and `<n>`, it's an example for the one whose branch it took. Where only division or floats tell the two apart, it's taken for the one with fewer calculated numbers.
- Only an even report has a list. It has one entry for each line and unpaired outcome, ordered by line and then by the text that's shown. An ending is left out if the checker can tell that no counts reach it, as under `if a < 0`.
- An undecided branch and an entry in the list name the first line of the last statement that ran in the function itself, even if a helper raised the exception.
- An example quotes a statement from its first line to its last, and an `if` or `elif` through the line of its colon. It quotes whole lines, so one may hold a statement that didn't run, as `if a: return 1` can. No line is quoted twice for one call. Helpers are quoted in the file's order, each with the first line of its `def`.
- Text in a result is always shown in single quotes. A character that Unicode 17 calls printable isn't escaped, even if it's newer than the Python that's in use, or is an accent or a variation selector. In a quoted line of code, a tab is shown as spaces and any other control character as U+FFFD.
