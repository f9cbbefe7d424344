# Even Treatment Checker

This command is for a returning officer who wants to know, before an election, that the counting script doesn't care which candidate is listed first. You give it a short Python function, and say which inputs and results belong to each candidate. It then tells you that the function treats the two alike, or shows you vote counts for which it doesn't, or says that it can't decide.

It swaps the two candidates throughout the function, and matches the branches against the original's. Where one doesn't match, it tries small vote counts to find unequal treatment.

## Running it
Build it by running `stet build` in this folder, which needs Python 3.11 or later and a C compiler. That writes tmp/main, and a folder main.foreign that has to stay beside it.

This script gives a tie to Alice:

    $ cat examples/president.py
    def winner(alice, bob):
        if alice >= bob:
            return "Alice"
        return "Bob"

To check it, name each candidate's parameter after `--inputs`, and each candidate's result after `--outcomes`:

    $ tmp/main examples/president.py --inputs alice bob --outcomes Alice Bob
    biased: winner treats the two candidates differently.

    winner(alice=0, bob=0) returns 'Alice'
        2 |     if alice >= bob:
        3 |         return "Alice"
    Swapping the candidates leaves these counts the same, so it should also return 'Bob'.

The report's first word is the verdict, and the exit code gives it too.

| Exit code | Verdict | Meaning |
|-|-|-|
| 0 | even | Every branch matched. Read the next section before you sign it off. |
| 1 | biased | For the counts that are printed, swapping the candidates doesn't swap the result. |
| 3 | undecided | A branch didn't match, and no example was found. `--max-votes N` searches further. |
| 2 | | The function or the command line was refused, and the message says why. |

Each call in an example quotes the statements that ran: the function's own, and then those of each helper that ran, under its `def` line. A control or invisible character in a result is written as Python's `repr` has it, such as `\n` or `\u200b`.

Repeat `--inputs` (`-i`) or `--outcomes` (`-o`) for more pairs. What you don't pair, such as spoiled ballots or "tie", belongs to neither candidate. If the file has several functions, choose one with `--function` (`-f`).

    $ tmp/main examples/treasurer.py --function winner -i alice_first bob_first -i alice_second bob_second -o Alice Bob
    even: winner treats the two candidates alike, whatever the counts.
    Not swapped, as they belong to neither: spoiled.
    These results aren't swapped, so check that they favor neither candidate:
      line 10 returns 'no quorum'
      line 14 returns 'tie'

An outcome is a word or a Python literal, such as `-1`, `True` or `"('A', 'B')"`. For a function like `return a - b`, use `--by-sign -o 1 -1`.

## What "even" doesn't cover
"Even" means that swapping the candidates' counts always swaps the result. Two checks are still the returning officer's job.
- **Read the list of results that aren't swapped.** With `--outcomes` the checker doesn't guess whose a result is, so a function is still called even if its tie returns "Alice (on a tie)" or a misspelled "alice", or raises `AliceWins`. Sign it off only if nothing in the list favors a candidate.
- **Read the words that the report doesn't show.** A function is still called even if it prints "Alice wins" when Bob has won. Every exception is the same outcome, so its kind and message aren't compared, even with `--names`. With `--names`, a result that has a name isn't listed, whatever else it says.

"Even" also has these limits.
- It says nothing of a call that passes anything but whole numbers from 0 up. A function is still called even if it favors Alice when `rule == ("first",)`, when `bonus < 0`, or when her own count is `None`.
- It assumes that printing succeeds. A function that prints "Łukasz wins" or "Bob wins" is even, though on a terminal that can't show Ł it raises an exception just when Łukasz wins.
- For a function that has floats, or that prints a calculated number or writes one as text, it covers only counts below 2^63.
- For counts that use division or floats, it rests partly on tests, and not on proofs alone. "What's proved" below has the details.
- It takes the script's author to be careless at worst, and not hostile. Nothing checks that the file, or a module that it imports, doesn't change its names by reflection, as `globals()["MARGIN"] = 1` does.

## Results with names and numbers
For results such as "Alice wins by 12" or `("Alice", margin)`, give `--names`, `--tallies` or both in place of `--outcomes`. Each can be repeated. A result may then hold whole numbers that are calculated from the counts, which are shown as `<n>` outside an example. Apart from tallies, they have to be the same after the swap.

`--names Alice Bob` exchanges those names in any text, at any depth of a tuple. A name is a whole run of letters, and case matters, so Ann is found in "Ann's" and "Ann_2", but not in "Annual" or "ann". Written as `first=Alice`, it's also passed as that parameter in every call. Only the counts move.

    $ tmp/main examples/margin.py --inputs a b --names first=Alice second=Bob
    even: winner treats the two candidates alike, whatever the counts.
    These results aren't swapped, so check that they favor neither candidate:
      line 3 returns 'Tie on <n> votes each'

`--tallies 0 1` says that those items of a returned tuple, counting from 0, are each candidate's own, so they change places.

    $ tmp/main examples/seats.py --inputs a b --tallies 0 1
    biased: share_out treats the two candidates differently.
    Not swapped, as they belong to neither: seats.

    share_out(a=0, b=0, seats=1) returns (1, 0)
        2 |     half = seats // 2
        3 |     if a >= b:
        4 |         return seats - half, half
    Swapping the candidates leaves these counts the same, so it should also return (0, 1).

An even report lists each exception, and each result that has no name, unless it's a tuple of nothing but tallies.

**The checker can't tell a harmless order from an unfair one,** so "Tie between Alice and Bob" is a bias.

## Scripts that print
A function or a helper may print its working. What's printed isn't part of the result, so it's never swapped or compared, and the checker shows it only in quoted lines of code. The report's last note says where the prints are.

    $ tmp/main examples/working.py --inputs a b --outcomes Alice Bob
    even: winner treats the two candidates alike, whatever the counts.
    What it prints isn't compared: line 5.
    These results aren't swapped, so check that they favor neither candidate:
      line 4 returns 'no votes'
      line 7 returns 'tie'

A print's values are still worked out, since one may stop the count. `print(a / b)` is a bias, because it raises an exception when only the second candidate has no votes.

## What a function may use
Its parameters are whole numbers from 0 up, apart from any that are passed a name. Without `--names` or `--tallies` it returns fixed values, and even with them it can't return a calculated float. Anything that isn't listed here is refused, with its line. Apart from working out its constants, the rest of the file is never run. A function may use:
- `if`, assignments, `return`, `raise` and `assert`
- `+ - * / // %`, comparisons, `in`, `is None`, `and`, `or`, `not` and `x if c else y`
- whole numbers, floats, strings, `True`, `False`, `None` and tuples, with `t[0]` for an item
- `abs`, `min`, `max`, `sum`, `int` and `round`. A whole number that's rounded to a fixed number of places, from 0 up, is that same number. Other places are refused for a whole number, as in `round(a, -1)` or `round(a, b)`
- f-strings, `+` and `str`, to build text from text and whole numbers. Outside a print there can be no format such as `{x:.1f}`, and text that holds a calculated number can't be compared or tested
- `print(...)` as a statement of its own, with any of these values, and with quoted text for `sep=` and `end=`. An f-string that's passed straight to it may hold any value too, and a number there may have the format `.1f` or `.1%`, with any one digit
- other loop-free functions from the same file
- the file's constants, even as a default. One may be worked out from literals and earlier constants by `+ - * / // %`, with `+` joining texts too, or be unpacked from a tuple of those. It's refused if it rests on any other code or on a name that the file may bind again, or if working it out raises an exception

**A parameter that belongs to neither candidate is taken for a whole number,** unless it's passed a name. So a function is refused if it compares one with text or `None`, as `rule == "first"` and `casting_vote is None` do, even through a variable or a helper. A candidate's own count, or a calculated value, may be compared so.

Floats are rounded, so their sums aren't reordered, and they often leave a function undecided. `a > total / 2` does, where `2 * a > total` can be matched. Two fixed numbers are compared exactly, even if they're floats.

## When a script is undecided or refused
**A quorum can put a tie beyond the search.** By default the search tries the smallest elections, about 250,000 of them. That's up to 705 votes in all for two inputs, 47 for four and 20 for six. So with three polling stations and a quorum of 50, a tie that goes to Alice is undecided. `--max-votes 50` finds it, but takes a minute or two.

A fair script can be refused, though a small change often gets it through.
- **Under `--by-sign`, a result that isn't a number is refused,** as in `return "no quorum"` or `return a - b if a + b >= 10 else None`. Only a plain `return`, `return None` or the return of a constant that's `None` is allowed.
- **A helper can't be called with a keyword, or with an argument left to its default.** For `def beats(x, y, margin=0)`, write `beats(a, b, 0)`.
- **A helper's call can't be a statement of its own,** even if it only prints, as `banner()` does. Text can't be repeated either, so `print("-" * 20)` is refused.
- **A format can be refused for what a negative count would do.** After `share = a / total if total > 0 else None`, printing `{share:.1%}` is refused if the function has only returned for `total == 0`. Test `total <= 0` instead.
- **A parameter has to be named as Python normalizes it.** If the file spells it `nº1`, write `no1` on the command line.
- **Each `elif` counts as a level of nesting,** so a flat chain of about 48 tests is refused as nested too deeply.
- **A function with too many branches is refused as too large,** at about 10,000 of them. Six candidates can each be compared with all the others, but seven can't. An `if` and an `elif` in each of eight districts are too many as well, even if they only print, though `print("Alice" if ... else ...)` adds no branches. This refusal comes after a stack trace on standard error, which isn't a crash.

## What's proved
The proofs cover the checker's reasoning. Reading the Python (src/script.py and src/script_jobs/), the account of what Python does (src/model.stet) and the wording of the report are only tested. The proofs take it that a call gives every argument, and that no number is too large to print or put in text.

The first three rules are proved **only for counts that use no division or floats.** That leaves out any counts for which the call, or the swapped call, uses `/`, `//` or `%`, or calculates with, compares or tests a float, even in a print. For those, the matching of branches is proved, but finding the right branches is only tested.
- **"Even" is true.** A function is only called even if, for all counts from 0 up, swapping the candidates swaps its outcome, with its names, tallies and other numbers. Every exception is the same outcome, even one in working out a printed value.
- **No result goes unmentioned.** If a function is called even, whatever it gives for any counts from 0 up is either paired or listed. With `--names` or `--tallies`, "paired" means that it has a name or is nothing but tallies.
- **No difference is dropped.** If a branch treats the candidates differently, either it's undecided, or an example ends on its line with its outcome. If that outcome holds a calculated number, only the line is proved.

The rest hold for any counts.
- **The verdict follows from what was found.** It's "biased" exactly when there's an example, and otherwise "undecided" exactly when a branch is undecided.
- **Every example is real.** Each is checked as it's found, and it's proved that only those that pass are reported: Python ran both calls, the second has the swapped counts, and it doesn't have the swapped outcome. Python runs a copy of the function, and it's only tested that the copy acts like the file.
- **The swap exchanges the pairs that it's given, and no others,** whether they're inputs, outcomes, names or tallies. Swapping twice changes nothing.
- **Swapping a result changes only its names and the places of its tallies.** Its text has the same words and other characters in the same order, apart from whole words that are names. Which characters are letters is only tested.
- **Whole-number sums are put in one standard order,** however their terms are ordered or bracketed, and adding, subtracting and multiplying them gives the right value. That reordering a sum never changes the verdict is only tested.

## What's only tested
Most of these tests write random functions, and compare the checker with plain Python running the untouched file. The functions use `--by-sign`, two pairs of outcomes, names, tallies and prints, and are tried with counts up to about 2^62. What matters most to a returning officer comes first.

**An "even" verdict rests on these tests, as well as on the proofs.**
- The Python is read and translated correctly, in the file's own encoding and under `--by-sign` too. A constant has the value that Python gives it, and acts as that value would if it were written out.
- The account of Python that the proofs use agrees with Python, and has an answer for any function without division or floats.
- The right branches are found for division and floats. The checker knows a quotient or a float by its text, and equal texts mean equal numbers. Two fixed numbers compare as they do in Python, even if either is a float.
- A function isn't called even if a float could overflow in it, or a number could be too large for Python to print or write as text, for counts below 2^63.
- The list of results that aren't swapped has those of counts that use division or floats, and has no paired result. Its lines and its order are right.
- The pairs of outcomes, names and tallies are read correctly from the command line, and names are passed as the right parameters.

**What can't be checked is refused.**
- Code that isn't understood is refused with its line, and so is a name that the file may bind again.
- The parts that aren't read are never run. Those are annotations, defaults, an exception's details and the rest of the file.
- A pair of inputs with different defaults is refused, and so is a wrong pair on the command line. So is comparing a parameter of neither candidate's with text or `None`.
- A function is refused as too large if its branches take over a minute to match. slow/minute.sh tries the full minute, and is run by hand.

**The report says what was found.**
- The report and the exit code agree with the findings, and each branch has the right line. The calls that are printed for random functions are tried in Python.
- An example quotes the statements that ran, and no others. That's tried on random files with many layouts.
- Results that are shown alike share one entry or example, and an example with a calculated number goes with the right branch.
- No two results of real calls are shown alike, and no control character is shown. Every character is compared with Python's `repr`.
- Nothing that a script prints appears outside a quoted line, and the note on prints has each one's line.

**The checker gives an answer when it should.**
- Common even functions are recognized. A checker that called nothing even would pass the proofs.
- The search misses nothing within its limit, and Python's answers are passed on faithfully.
- Reordering a sum leaves the branches and the verdict alone, even inside a result. Changing the fixed words that a script prints never changes the verdict.
- A function that shares out 16 seats, or adds up 11 districts, gets its verdict in seconds.
