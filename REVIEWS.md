# Reviews

## 2027-01-09, at 78aa3f1
No wrong verdict and no false example was found. There are three bugs: one slow case, and two fair scripts that are refused.

**Tried, in the built program.** About 7,900 random functions with names, tallies, division, floats and prints. The 5,800 that got a verdict were compared with plain Python on every election of up to 12 votes, and the even ones on counts up to 2^62. Shuffling their sums changed no verdict. By hand: ties, defaults, huge numbers, odd encodings and line ends, code inside a docstring, a file that's cut short, doubled, linked or piped, 18 ways to count up to 13 districts, and sums over 400 polling stations.

### Bugs, worst first
**1. A four-line function of 11 districts takes four and a half minutes, in silence.** Write out each `...`, and give `-i a1 b1 ... -i a11 b11 -o A B`.

    def w(a1, b1, ..., a11, b11):
        if abs(a1 - b1) + ... + abs(a11 - b11) < 10: return "recount"
        lead = a1 - b1 + ... + a11 - b11
        return "A" if lead > 0 else "B" if lead < 0 else "tie"

It should take seconds, as other functions with as many branches do, and the only time limit in NOTES.md is a minute. It rightly says "even", but after 271 s, or 76 s for 10 districts. With 12 it's refused as too large in 1 s. Returning `max(a1, b1) + ... + max(a10, b10)` beside the winner's name, under `--names`, takes 81 s.

**2. A script is refused for what it would do with a negative count.** Give `-i a b -o A B`.

    def w(a, b):
        total = a + b
        share = a / total if total > 0 else None
        if total == 0: return "no votes"
        print(f"Alice has {share:.1%}")
        return "A" if a > b else "B" if b > a else "tie"

It should be even. Counts are from 0 up, so `share` is always a number on line 5, and a printed number may have that format. It exits with 2 and "5: only a number can be printed with a format". With `total <= 0` on line 4, which means the same, it's even.

**3. `round(x, 1)` is refused if `x` can be a whole number.** Give `-i a b -o A B`.

    def w(a, b):
        share = 100 * a / (a + b) if a + b else 0
        print("Alice:", round(share, 1))
        return "A" if a > b else "B" if b > a else "tie"

It should be even. README.md allows `round`, and neither it nor NOTES.md makes this exception, though a test in src/branches.tests expects `round(a, 1)` to be refused. It exits with 2 and "3: round isn't supported with these arguments". With `else 0.0` it's even.

### Gaps for the owner to decide
Each of these follows README.md or NOTES.md, and was seen in the built program.
- **An exception's words aren't checked, even with `--names`.** A function that raises `ValueError("Alice is disqualified")` both when `a > 500` and when `b > 500` is even. The list says only "raises an exception" for each line, so the officer has to open the file to see the slip.
- **A result that has a name is never listed, whatever else it says.** With `--names Alice Bob`, `return "Alice" if a > b else "Bob", "ALICE chairs"` after a test for a tie is even, and the report never shows "ALICE chairs".
- **Printing can still stand in the way of a verdict.** Eight districts that each have `if a1 > b1: print("Alice")` and `elif b1 > a1: print("Bob")`, before a comparison of the totals, are refused as too large. With `print("Alice" if ... else ...)` they're even at once. `print("-" * 20)` is refused too, and so is a call of a helper that only prints, such as `banner()`.
- **"Too large to check" looks like a crash,** as it comes after ten or more lines of stack trace on standard error.
- **A print can fail for one candidate only.** A function that prints "Łukasz wins" or "Bob wins" is even. Where Python's output is in cp1252, it raises an exception just when Łukasz wins.
