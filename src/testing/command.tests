// Runs the whole command on a simulated machine, and has the scripts, options and answers that
// its tests share.
import server/scenarios { CommandResult, run_command }
import ../main

pub const a_and_b = "--inputs a b --outcomes A B"
pub const alice_and_bob = "-i a b --names Alice Bob"
pub const passing_names = "-i a b --names first=Alice second=Bob"

pub const even = """
  def winner(a, b):
      if a > b:
          return "A"
      if b > a:
          return "B"
      return "tie"
  """

// Runs the command on a file named count.py.
pub fn check(source: Str, arguments: Str = a_and_b) -> CommandResult {
  var answer = CommandResult {}
  scenarios.run(main.main, autostart: false, files: [("count.py", source)], () => {
    answer = run_command("count.py {arguments}")
  })

  answer
}

pub fn refused(message: Str) -> CommandResult {
  CommandResult { exit_code: 2, stderr: "even-treatment: {message}\n" }
}

pub const unpaired_heading =
  "These results aren't swapped, so check that they favor neither candidate:"

// The report on an even function named winner.
pub fn even_report(entries: [Str], notes: [Str] = []) -> CommandResult {
  headline = "even: winner treats the two candidates alike, whatever the counts."
  above = notes.map(note => "{note}\n").join("")
  list = entries.map(entry => "  {entry}\n").join("")
  CommandResult { stdout: "{headline}\n{above}{unpaired_heading}\n{list}" }
}
