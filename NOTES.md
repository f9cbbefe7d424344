# Notes

## Rules that must always hold
1. A function is never called even if some vote counts would show it to be biased, in a name or in a number.
2. Every reported bias comes with vote counts for which swapping the candidates fails to swap the result.
3. A difference with no such example is reported as undecided: never as a bias, and never as even.
4. Reordering the terms of a whole-number sum never changes the verdict, even inside a result.
5. Code that the checker doesn't understand is refused, with its line, and is never run or skipped over.
6. When a function is called even, every result that any counts can give is either paired or listed. With `--names` or `--tallies`, "paired" means that it has a name, or is a tuple of nothing but tallies.
7. Apart from docstrings and `def` lines, an example quotes every statement that ran in its call, and no other.
8. Swapping a result changes only its names and the places of its tallies, and swapping it twice gives it back.
9. Apart from quoted lines of code, nothing that a script prints appears in the checker's output.
10. Changing the fixed words that a script prints never changes the verdict.
11. An example never shows the same text for what a call should return and what it does return.
12. No control character in a script reaches the terminal.
13. Naming a value as a constant never changes the verdict. That's about values, and not the arithmetic that gives them. Overflow inside a function is judged step by step, so `1e308 / 10` there leaves it undecided, where a constant that holds the same arithmetic, or its value `1e307`, can be even.

For a function that has floats, or that prints a calculated number or writes one as text, these are about counts below 2^63.

## Other rules
- A parameter that belongs to neither candidate, such as a quorum, is a whole number from 0 up too. The function is refused if that parameter can get to a comparison with text or `None`, even as an item of two tuples that are compared. A comparison that no branch reaches, as under `if False`, doesn't count. `rule is "first"` and `None is rule` are refused as unsupported, whatever `rule` is.
- Any arithmetic or builtin makes such a parameter a calculated value, even `quorum + 0` or `max(quorum, 10)`. But `min` and `max` hand it on if it's an item of a tuple that they choose, or is only compared with others like it.
- Without `--names` or `--tallies`, a calculated result is refused, since nothing says whose number it is. With them, a calculated whole number that isn't a tally has to stay the same after the swap. A calculated float is refused either way.
- Two calculated numbers match if their sums are the same, or the conditions make them equal without multiplying. So in a tie `a` matches `b` and `a // 2` matches `b // 2`, but `a * c` and `b * c` leave the function undecided. A calculated number can match a fixed one, or digits in a text.
- `--names` and `--tallies` can't be given with `--outcomes` or `--by-sign`.
- A name is a whole run of letters, and case matters. An accent or a vowel sign belongs to the letter before it, and two ways to encode one, as in Zoë, are two names. A name is refused if it isn't one word, or is given twice.
- A parameter that `--names` fills gets its name in every call, whatever its default, and isn't a count. It's refused if it doesn't exist, is named again there or in `--inputs`, or if the pair's other name has none.
- `--tallies` does nothing to a result that lacks either item, and nothing to a tuple inside a result. An empty tuple is listed. A position that's negative, or given twice, is refused.
- Text is built from text and whole numbers, by f-strings, `+` and `str`. `True`, `None`, a float or a tuple in it is refused. So is any format, even `{x:d}`, `{x!r}` or `{x=}`, and so is comparing or testing text that holds a calculated number.
- An f-string that's passed straight to `print` may hold any value, and a number in it may have a format from `.0f` to `.9f` or from `.0%` to `.9%`. `True` and `False` count as numbers, and a format on any other value is refused. An f-string that's joined by `+`, chosen by `if` or nested in another isn't passed straight. `{x=:.1f}` is taken as `x={x:.1f}`.
- What a print shows is ignored, but its values are still worked out, and an exception there is the call's outcome. So `print(a / b)` can be a bias. The writing itself is taken to succeed, whatever the terminal's encoding.
- `sep=` and `end=` take only quoted text, or a constant that holds text, so not an f-string or `None`. A keyword that's refused is given its own line. `print(*values)` is refused, and so is a helper's call as a statement of its own, even if the helper only prints.
- The note on what's printed leaves out a print in an annotation or an exception's details, and in a helper that's only called there, as those aren't read.
- By default the search tries the smallest elections, about 250,000 of them. That's up to 705 votes in all for two inputs, 47 for four and 20 for six.
- Every exception is the same outcome, and belongs to neither candidate. Raising one for only one of them is a bias.
- Annotations, what a `raise` raises and an `assert`'s message are neither read nor run, so they may hold any code but `yield` and `:=`, which would change the rest of the function.
- Text in a result is always shown in single quotes. A character that Unicode 17 calls printable stays as it is, even if it's newer than the Python that's in use, or is an accent or a variation selector. In a quoted line of code, a tab is shown as spaces and any other control character as U+FFFD.
- `True`, `1` and `1.0` are three different outcomes.
- There's one example for each line and outcome at which an unmatched branch ends. Other branches that end the same way aren't listed. Outside an example a calculated number is shown as `<n>`, and outcomes that are shown alike count as one. If a call's result fits two outcomes of its line, such as `0` and `<n>`, it's an example for the one whose branch it took. Where only division or floats tell the two apart, it's taken for the one with fewer calculated numbers.
- An even report has one entry for each line and unpaired outcome, ordered by line and then by the text that's shown. An ending is left out if the checker can tell that no counts reach it, as under `if a < 0`. Other verdicts have no list.
- An example quotes a statement from its first line to its last, and an `if` or `elif` through the line of its colon. It quotes whole lines, so one may hold a statement that didn't run, as `if a: return 1` can. No line is quoted twice for one call.
- Helpers are quoted in the file's order, each with the first line of its `def`. One that's only called in an exception's details isn't run, so it isn't quoted.
- An undecided branch and an entry in the list name the first line of the last statement that ran in the function itself, even if a helper raised the exception.
- A comparison of two fixed numbers is true or false, exactly as in Python. That includes floats that are worked out from no counts, such as `0.1 + 0.2`. One of those is the same number as its value written out, though returning it is refused without `--by-sign`, unless it's worked out in a constant. `int` or `round` of one is a fixed whole number.
- If a function returns neither outcome of a pair, it's refused, as that's likely a misspelling. If it returns only one, it's checked, and the report says so. The same goes for a pair of names. It's also refused if no result has both items of a `--tallies`.
- Unless it's passed a name, a parameter with a default is still tried with every count, and its default is refused unless it's a whole number from 0 up, written out or as a constant that's set above the `def`. So is a pair of inputs with two different defaults.
- A constant's arithmetic may have signs and brackets, and one line may set several, as `A = B = 1` does. If any part of that line is refused, so is each of its names, but only where one is used. `*` on text, `+` on tuples, `*REST` and a value that's `inf` or `nan` are refused. So is one that's worked out to more than about 100,000 digits, characters or items, as each line could double it.
- A function, constant or builtin that the file may bind again, as by `import *`, is refused.
- If a float may overflow, no branch counts as matched, so the function is biased or undecided. That's judged from the sizes of the numbers alone, even if a test such as `if a < 100` rules it out. The same goes for a number that's printed or written as text and may have more than 4,300 digits, as Python then raises an exception. A number that's printed with a format counts as a float.
- A file is refused if its encoding changes what ASCII characters mean, as UTF-7 does.
- Code that's nested more than 50 deep is refused, and so is code that builds a tuple that deep.
- A function is refused as too large if it has more than 100,000 statements and expressions once its helpers are written out, or if its branches take more than 256 MB or a minute to find, which is about 10,000 of them. So is one whose branches take more than a minute to match. Each minute is of the processor's time. A printed value adds branches only if it may raise an exception.
