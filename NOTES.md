# Notes

## Open questions about the spec
- **Should an outcome that isn't paired be pointed out?** It belongs to neither candidate, and the report doesn't mention it. So with `-o A B`, a function is called even if a tie returns `"A (on a tie)"` or a misspelled `"a"`, or raises `AliceWins`. With `-o 1 -1`, so is one whose tie returns `True`, which Python takes to equal 1. The report could list such outcomes, as it does inputs, or the user could have to name them.
- **May the script's author be hostile?** The rest of the file isn't run, so a change that it makes by reflection isn't seen. A function is still called even after `globals()["MARGIN"] = 1`, `builtins.abs = …` or `winner.__code__ = …` has made it biased, and an imported module could do the same. The only sure cure is to refuse any file that holds more than functions and constants, which most real scripts do.
- **How much of the code should an example show?** It quotes the first line of each statement that ran in the function itself. So a `>=` that's in a helper, or on a later line of a long condition, isn't shown.
- **What may an input be?** The spec speaks of vote counts, so every parameter is taken to be a whole number from 0 up. One that belongs to neither candidate, such as a quorum, is too.
- **What is an outcome?** Here it's a fixed value, such as `"A"`, `1` or `None`. A function that returns a tally is refused, since nothing says whose tally it is, and a wrong guess would be a false accusation. `--by-sign` covers a result whose sign names the winner.
- **How small are "small vote counts"?** The spec gives no size. The checker tries the smallest elections first, about 250,000 of them, and says how far it went. That's up to 705 votes in all for two inputs, 47 for four and 20 for six. So a bias that only shows above a large quorum is undecided until `--max-votes` is raised.
- **How large can a count be?** Any function with floats overflows for some huge count, such as 10^309. So for those functions, "even" covers counts below 2^63, and the rules below are about such counts.

## Rules that must always hold
1. A function is never called even if some vote counts would show it to be biased.
2. Every reported bias comes with vote counts for which swapping the candidates fails to swap the result.
3. A difference with no such example is reported as undecided: never as a bias, and never as even.
4. Reordering the terms of a whole-number sum never changes the verdict.
5. Code that the checker doesn't understand is refused, with its line, and is never run or skipped over.

## Other rules
- Every exception is the same outcome, and belongs to neither candidate. Raising one for only one of them is a bias.
- Annotations, what a `raise` raises and an `assert`'s message are neither read nor run, so they may hold any code but `yield` and `:=`, which would change the rest of the function.
- `True`, `1` and `1.0` are three different outcomes.
- There's one example for each line and outcome at which an unmatched branch ends. Other branches that end the same way aren't listed.
- If a function returns neither outcome of a pair, it's refused, as that's likely a misspelling. If it returns only one, it's checked, and the report says so.
- A parameter with a default is still tried with every count, and a default that isn't a whole number is refused. So is a pair of inputs with two different defaults.
- A function, constant or builtin that the file may bind again, as by `import *`, is refused.
- If a float may overflow, no branch counts as matched, so the function is biased or undecided. That's judged from the sizes of the numbers alone, even if a test such as `if a < 100` rules it out.
- A file is refused if its encoding changes what ASCII characters mean, as UTF-7 does.
- Code that's nested more than 50 deep is refused, and so is code that builds a tuple that deep.
- A function is refused as too large if it has more than 100,000 statements and expressions once its helpers are written out, or if its branches take more than 256 MB or a minute to find, which is about 10,000 of them.
