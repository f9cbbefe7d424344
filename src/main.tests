// The main path, and the notes under a verdict. The command's other tests are in subjects/.
import server/scenarios { CommandResult }
import ./testing/command { check, even, even_report }

test "an even function" with scenarios {
  expect check(even) == even_report(["line 6 returns 'tie'"])
}

test "roles that may have been left out or misspelled are pointed out" with scenarios {
  expect check(even, "-i a b -o A b").stdout.contains("It never returns 'b'.")
  expect check(even.replace("(a, b)", "(a, b, quorum)")).stdout
    .contains("belong to neither: quorum.")
}

test "the notes come in one order, above the examples" with scenarios {
  source = """
    def compare(a, b, spoiled):
        print("Spoiled:", spoiled)
        weight = a * 1e300
        return 5 if a >= b else 0
    """
  stdout = """
    biased: compare treats the two candidates differently.
    It never returns -1. Check the spelling in --outcomes.
    Here 1 stands for any positive result, and -1 for any negative one.
    A float may overflow on line 3, so no branch counts as matched.
    Not swapped, as they belong to neither: spoiled.
    What it prints isn't compared: line 2.

    compare(a=0, b=0, spoiled=0) returns 1
        2 |     print("Spoiled:", spoiled)
        3 |     weight = a * 1e300
        4 |     return 5 if a >= b else 0
    Swapping the candidates leaves these counts the same, so it should also return -1.

    Undecided: nothing matches the branch that returns 0
        4 |     return 5 if a >= b else 0
    when b > a.

    The search covered counts that add up to 0 or less. --max-votes takes it further.

    """
  expect check(source, "-i a b -o 1 -1 --by-sign --max-votes 0")
    == CommandResult { exit_code: 1, stdout }
}
