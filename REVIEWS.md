# Reviews

## 2027-01-09, at 78aa3f1
No wrong verdict and no false example was found. There are three bugs: one slow case, and two fair scripts that are refused.

**Tried, in the built program.** About 7,900 random functions with names, tallies, division, floats and prints. The 5,800 that got a verdict were compared with plain Python on every election of up to 12 votes, and the even ones on counts up to 2^62. Shuffling their sums changed no verdict. By hand: ties, defaults, huge numbers, odd encodings and line ends, code inside a docstring, a file that's cut short, doubled, linked or piped, 18 ways to count up to 13 districts, and sums over 400 polling stations.

### Bugs, worst first
**1. A four-line function of 11 districts takes four and a half minutes, in silence.** Write out each `...`, and give `-i a1 b1 ... -i a11 b11 -o A B`.

    def w(a1, b1, ..., a11, b11):
        if abs(a1 - b1) + ... + abs(a11 - b11) < 10: return "recount"
        lead = a1 - b1 + ... + a11 - b11
        return "A" if lead > 0 else "B" if lead < 0 else "tie"

It should take seconds, as other functions with as many branches do, and the only time limit in NOTES.md is a minute. It rightly says "even", but after 271 s, or 76 s for 10 districts. With 12 it's refused as too large in 1 s. Returning `max(a1, b1) + ... + max(a10, b10)` beside the winner's name, under `--names`, takes 81 s.

**2. A script is refused for what it would do with a negative count.** Give `-i a b -o A B`.

    def w(a, b):
        total = a + b
        share = a / total if total > 0 else None
        if total == 0: return "no votes"
        print(f"Alice has {share:.1%}")
        return "A" if a > b else "B" if b > a else "tie"

It should be even. Counts are from 0 up, so `share` is always a number on line 5, and a printed number may have that format. It exits with 2 and "5: only a number can be printed with a format". With `total <= 0` on line 4, which means the same, it's even.

**3. `round(x, 1)` is refused if `x` can be a whole number.** Give `-i a b -o A B`.

    def w(a, b):
        share = 100 * a / (a + b) if a + b else 0
        print("Alice:", round(share, 1))
        return "A" if a > b else "B" if b > a else "tie"

It should be even. README.md allows `round`, and neither it nor NOTES.md makes this exception, though a test in src/branches.tests expects `round(a, 1)` to be refused. It exits with 2 and "3: round isn't supported with these arguments". With `else 0.0` it's even.

### Gaps for the owner to decide
Each of these follows README.md or NOTES.md, and was seen in the built program.
- **An exception's words aren't checked, even with `--names`.** A function that raises `ValueError("Alice is disqualified")` both when `a > 500` and when `b > 500` is even. The list says only "raises an exception" for each line, so the officer has to open the file to see the slip.
- **A result that has a name is never listed, whatever else it says.** With `--names Alice Bob`, `return "Alice" if a > b else "Bob", "ALICE chairs"` after a test for a tie is even, and the report never shows "ALICE chairs".
- **Printing can still stand in the way of a verdict.** Eight districts that each have `if a1 > b1: print("Alice")` and `elif b1 > a1: print("Bob")`, before a comparison of the totals, are refused as too large. With `print("Alice" if ... else ...)` they're even at once. `print("-" * 20)` is refused too, and so is a call of a helper that only prints, such as `banner()`.
- **"Too large to check" looks like a crash,** as it comes after ten or more lines of stack trace on standard error.
- **A print can fail for one candidate only.** A function that prints "Łukasz wins" or "Bob wins" is even. Where Python's output is in cp1252, it raises an exception just when Łukasz wins.

## 2027-01-09, at 291558e
A second review of the same code. No wrong verdict was found. There are five more bugs: one slow case, one garbled example, and three kinds of fair script that are refused.

**Tried, in the built program.** 8,000 random functions with a helper, `--by-sign`, negative divisors, compared and indexed tuples, `in` and `assert`. The 5,100 that got a verdict agreed with plain Python on every election of up to 12 votes, and so did their examples, quoted lines and lists. Nine took over 20 s. By hand: plurality with up to 10 candidates, Borda, Condorcet, Copeland, minimax and D'Hondt, long tables and files, odd command lines, Python's environment variables, an `ast.py` beside the script, a full disk, Ctrl-C, and 16 runs at once.

### Bugs, worst first
**1. Sharing out 16 seats between two parties takes six and a half minutes, in silence.** Give `-f w -i a b --tallies 0 1`.

    def seat(a, b, x, y):
        if a * (y + 1) >= b * (x + 1): return x + 1, y
        return x, y + 1
    def w(a, b):
        x, y = 0, 0
        x, y = seat(a, b, x, y)  # Write this line 16 times.
        return x, y

It should take seconds, as there are two counts and 17 results, and `w(0, 0)` already shows the bias. It rightly says "biased", but after 398 s, or 63 s for 15 seats and 20 s for 14, which `--max-votes 0` hardly shortens. Three parties and 8 seats take 67 s. Try this along with the first review's bug 1.

**2. A line break or a tab in a result is shown as `�`, so an example can contradict itself.** Give `-i a b --names Alice Bob`.

    def w(a, b):
        if a > b: return f"Winner: Alice\nMargin: {a - b}"
        if b > a: return f"Winner: Bob\tMargin: {b - a}"
        return "Tie\nRecount"

The example should show how the two results differ, as Python's `\n` and `\t` do. It says "it should return 'Winner: Bob�Margin: 1', but w(a=0, b=1) returns 'Winner: Bob�Margin: 1'". With `\n` on both lines it's even, and the list that the officer signs off has `'Tie�Recount'`. A test expects `�` for an escape code, but neither README.md nor NOTES.md mentions it.

**3. `--by-sign` refuses a result that isn't a number, unless it's a plain `return` or `return None`.** Give `-i a b --by-sign -o 1 -1`.

    def w(a, b):
        return a - b if a + b >= 10 else None

It should be even, with `None` and 0 listed, as it is when written with `if a + b < 10: return None`. README.md says that a result which isn't paired belongs to neither candidate. It exits with 2 and "2: these values can't be put in order". So does `if a + b < 10: return "no quorum"`, or returning a constant that's `None`, though Python compares nothing but numbers in any of them.

**4. Ordinary constants are refused.** Give `-i a b -o A B`.

    MEMBERS = 400
    QUORUM = MEMBERS // 10
    def w(a, b):
        if a + b < QUORUM: return "no quorum"
        return "A" if a > b else "B" if b > a else "tie"

It should be even, as it is with line 2 inside the function. README.md allows "constants ... from the same file", and neither it nor NOTES.md says that they must be literals. It exits with 2 and "4: `QUORUM` isn't a variable of the function's, or a plain constant of the file's". So do `SUPER = 2 / 3` and `ALICE, BOB = "A", "B"`. With `QUORUM = 40`, `def w(a, b, quorum=QUORUM)` is refused with "a default has to be a whole number", which it is.

**5. A parameter can't always be named as the file spells it.** Give `-i nº1 nº2 -o A B`.

    def w(nº1, nº2):
        return "A" if nº1 > nº2 else "B" if nº2 > nº1 else "tie"

It should be even, as it is with `-i no1 no2`, which Python takes for the same names. It exits with 2 and "the function has no parameter named nº1". The Thai name `ดำ` is refused in the same way.

### Gaps for the owner to decide
Each of these follows README.md or NOTES.md, and was seen in the built program.
- **A parameter that's meant to be text or `None` hides a bias.** `def w(a, b, rule)` with `if a == b: return "A" if rule == "first" else "tie"` is even, even if it says `rule: str`, since `rule` is taken for a whole number. So is `"A" if casting_vote is None else "recount"` in a tie. The report says only that the parameter isn't swapped.
- **A quorum puts the plainest bias out of the search's reach.** With three polling stations, a quorum of 50 and `"A" if a >= b else "B"` on the totals, it's undecided. `--max-votes 50` finds the tie in 85 s. With five stations a quorum of 20 is enough to hide it.
- **Seven candidates can be too many.** Seven lines such as `if a > b and a > c and ...: return "A"` are refused as too large, where six are even in 0.4 s. So is minimax for four candidates, with a count for each of the 24 rankings.
- **A long `elif` chain counts as nesting.** A flat table of 48 tests is refused as "nested too deeply".
- **A helper can't be called with a keyword or a default,** as in `beats(a, b, margin=0)`, or `beats(a, b)` for `def beats(x, y, margin=0)`. README.md doesn't say so.
