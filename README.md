# Even Treatment Checker

Checks that a Python counting function doesn't care which candidate is listed first. It swaps the two candidates throughout the function, and matches the branches against the original's. Where one doesn't match, it tries small vote counts to find unequal treatment.

## Running it
Build it with `stet build`, which needs Python 3.11 or later and a C compiler. That writes tmp/main, and a folder main.foreign that has to stay beside it.

Say which parameters and which results belong to each candidate:

    $ tmp/main examples/president.py --inputs alice bob --outcomes Alice Bob
    biased: winner treats the two candidates differently.

    winner(alice=0, bob=0) returns 'Alice'
        2 |     if alice >= bob:
        3 |         return "Alice"
    Swapping the candidates leaves these counts the same, so it should also return 'Bob'.

Repeat `--inputs` (`-i`) or `--outcomes` (`-o`) for more pairs. What you don't pair, such as spoiled ballots or "tie", belongs to neither candidate.

    $ tmp/main examples/treasurer.py --function winner -i alice_first bob_first -i alice_second bob_second -o Alice Bob
    even: winner treats the two candidates alike, whatever the counts.
    Not swapped, as they belong to neither: spoiled.

| Exit code | Verdict | Meaning |
|-|-|-|
| 0 | even | Every branch matched. |
| 1 | biased | For the counts that are printed, swapping the candidates doesn't swap the result. |
| 3 | undecided | A branch didn't match, and no example was found. `--max-votes N` searches further. |
| 2 | | The function or the command line was refused, and the message says why. |

An outcome is a word or a Python literal, such as `-1`, `True` or `"('A', 'B')"`. For a function like `return a - b`, use `--by-sign -o 1 -1`.

## What a function may use
Its parameters are whole numbers from 0 up, and it returns fixed values. Anything that isn't listed here is refused, with its line. The rest of the file is never run.
- `if`, assignments, `return`, `raise` and `assert`
- `+ - * / // %`, comparisons, `in`, `is None`, `and`, `or`, `not` and `x if c else y`
- whole numbers, floats, strings, `True`, `False`, `None` and tuples
- `abs`, `min`, `max`, `sum`, `int` and `round`
- constants and other loop-free functions from the same file

Floats are rounded, so their sums aren't reordered, and they often leave a function undecided. `a > total / 2` does, where `2 * a > total` can be matched.

## What's proved
- Once a function has been turned into branches, it's only called even if, for all counts, the branch taken with the candidates swapped gives the swapped outcome. Any branch for which that may not be so is undecided, or there's an example with its line and outcome. This takes for granted that the branches are right, and that no counts take two with different outcomes.
- The verdict is "biased" exactly when there's an example. Each example is checked before it's kept: its second call has the swapped counts, and not the swapped outcome.
- Adding and subtracting whole-number sums gives the same standard form in any order and with any brackets, and keeps their value.
- Swapping twice changes nothing.

## What's only tested
- Reading the Python and turning it into branches, multiplication and division included. The tests compare the branches of random functions with what Python does.
- That reordering a sum leaves the whole verdict alone, which is tried on the same random functions.
- That the swap exchanges the inputs that you named, that Python's answers are passed on faithfully, and that the search misses nothing within its limit.
- That common even functions are recognized, and the wording of the report.
