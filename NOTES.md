# Notes

## Open questions about the spec
- **What may an input be?** The spec speaks of vote counts, so every parameter is taken to be a whole number from 0 up. One that belongs to neither candidate, such as a quorum, is too.
- **What is an outcome?** Here it's a fixed value, such as `"A"`, `1` or `None`. A function that returns a tally is refused, since nothing says whose tally it is, and a wrong guess would be a false accusation.
- **How small are "small vote counts"?** The spec gives no size. The checker tries the smallest elections first, and says how far it went.

## Rules that must always hold
1. A function is never called even if some vote counts would show it to be biased.
2. Every reported bias comes with vote counts for which swapping the candidates fails to swap the result.
3. A difference with no such example is reported as undecided: never as a bias, and never as even.
4. Reordering the terms of a whole-number sum never changes the verdict.
5. Code that the checker doesn't understand is refused, with its line, and is never run or skipped over.
