// even-treatment FILE --inputs FIRST SECOND (--outcomes | --names | --tallies) FIRST SECOND
import cli
import io
import printf
import ./effort
import ./given { Given }
import ./matching { Versions }
import ./report { Report }
import ./roles { RoleError, Roles }
import ./script { Default, Script, Scripts }
import ./search
import ./spelling
import ./syntax { Function, Refusal }
import ./verdict { Verdict }

// Swaps two candidates' roles in a Python counting function, and shows where it treats them
// differently. Exits with 0 if it's even, 1 if it's biased, 3 if that's undecided, and 2 if it
// can't be checked.
data Options {
  file: cli.File,
  function: Text?,               // the function to check, if the file has several
  inputs: List<(Text, Text)>,    // a parameter of each candidate's
  outcomes: List<(Text, Text)>,  // a result for each candidate
  names: List<(Text, Text)>,     // a name to exchange throughout a result, or PARAMETER=NAME
  tallies: List<(Size, Size)>,   // each candidate's own item of a returned tuple, counting from 0
  by_sign: Bool,                 // treat a positive result as 1, and a negative one as -1
  max_votes: Size?,              // try elections of up to N votes in all
}
  where inputs.size > 0 and outcomes.size + names.size + tallies.size > 0,
    "give --inputs, and either --outcomes, or --names or --tallies",
    names.size + tallies.size == 0 or (outcomes.size == 0 and not by_sign),
    "--names and --tallies can't be given with --outcomes or --by-sign"

Options is cli.Cli {
  file as "FILE",
  function as "-f --function NAME",
  inputs as "-i --inputs FIRST SECOND",
  outcomes as "-o --outcomes FIRST SECOND",
  names as "--names FIRST SECOND",
  tallies as "--tallies FIRST SECOND",
  max_votes as "--max-votes N"
}

const not_checked: u8 = 2

table exit_code(verdict: Verdict) -> u8 {
  :even      => 0
  :biased    => 1
  :undecided => 3
}

// The branches are those of a call that gives every count, but a script may leave a pair out.
fn check_defaults(defaults: [Default?], roles: Roles) {
  partner_names = roles.swap_inputs(roles.parameters)
  for at, partner in roles.swap_inputs(defaults) {
    if defaults[at] is some(own) and partner is some(other) and own.count != other.count {
      pair = "{roles.parameters[at]} and {partner_names[at]}"
      message = "{pair} have different defaults, which may favor one candidate"
      fail Refusal { line: own.line, message }
    }
  }
}

fn find_versions(function: Function, roles: Roles) -> Versions {
  claim if succeeds { result.describes(function, roles) }

  effort.limit_or_refuse(memory: effort.max_memory_to_find, () => Versions.of(function, roles))
}

fn examine(source: [u8], options: Options) -> Report {
  // **A function that's called even is even.**
  claim if succeeds and result.findings.verdict() is :even {
    last Scripts.function(_) returned function
      and function.parameters == result.roles.parameters
      and matching.is_even(function, result.roles)
  }

  // **And none of its results goes unmentioned.**
  claim if succeeds and result.findings.verdict() is :even {
    last Scripts.function(_) returned function
      and matching.is_paired_or_listed(function, result.roles, result.unpaired)
  }

  // **Each example is a real one.**
  claim if succeeds {
    every bias in result.findings.biases {
      bias.is_unequal_treatment(result.roles)
        and search.was_run(bias.original)
        and search.was_run(bias.swapped)
    }
  }

  // These are about the inputs that the command line pairs.
  claim if succeeds { result.roles.exchanges_just_inputs(options.inputs) }

  given = Given.read(options.inputs, options.outcomes, options.names, options.tallies)
  script = Script.load(source, options.function, options.by_sign, given.passed)
  function = script.function()
  roles = Roles.of(function.parameters, options.inputs, given.outcomes, given.parts)
  check_defaults(script.defaults(), roles)

  versions = find_versions(function, roles)
  missing = spelling.missing_or_refuse(given, versions.original)
  max_votes = options.max_votes else search.default_max_votes(function.parameters.size)
  findings = verdict.judge(script, versions, roles, max_votes)
  prove if findings.verdict() is :even { matching.is_even(function, roles) } by {
    matching.matched_means_even(versions, function, roles)
  }

  unpaired = if findings.verdict() is :even { versions.unpaired(roles) } else { Set() }
  Report {
    name: function.name,
    script,
    roles,
    by_sign: options.by_sign,
    missing,
    overflow: versions.overflow,
    max_votes,
    findings,
    unpaired,
  }
}

fn give_up(message: Str) -> u8 {
  io.print_error("even-treatment: {printf.replace_control_chars(message)}")
  not_checked
}

fn main() -> u8 {
  options = cli.read<Options>("even-treatment") catch e { return cli.report(e) }
  source = io.read(options.file.path()) catch e { return give_up(e.unquoted()) }
  report = examine(source, options) catch e {
    return match e {
      Refusal { line: some(line), message } => give_up("{options.file}:{line}: {message}")
      Refusal { line: none, message } => give_up("{options.file}: {message}")
      RoleError(problem) => give_up("{problem}")
    }
  }

  io.write_stdout(report.text()) catch e { return give_up("the report was lost: {e}") }

  exit_code(report.findings.verdict())
}
