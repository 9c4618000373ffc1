// What the teacher may type. The comments on Options and CommandLine are the text of --help.
import cli
import ./assignment { Percent, Policy }
import ./search { Plan }
import ./sizes { Limit, WholeMib, gib, kib }

const default_margin = 25

pub data Options {
  cases: cli.File,                          // the folder of inputs and answers: NAME.in, NAME.out
  room: Limit = Limit { bytes: 4 * gib },   // the limit that counts as plenty of room
  step: Limit = Limit { bytes: 64 * kib },  // how closely to find the limit
  repeats: Repeats = 5,                     // how many times each input has to pass
  timeout: TimeLimit = 10s,                 // how long one run may take
  solutions: cli.File?,                     // in place of PROGRAM, a list to find one limit for
  margin: Percent?,                         // what to add to a list's limit (25 by default)
  at_most: WholeMib?,                       // the highest limit to set for a list, in whole MiB
  verbose: Bool,                            // print each run on standard error
}
  where step.bytes <= room.bytes, "--step is larger than --room",
    margin is none or solutions is not none, "--margin needs --solutions",
    at_most is none or solutions is not none, "--at-most needs --solutions"

// Finds the smallest address-space limit under which a solution still gives the right answers.
data CommandLine { options: Options, program: cli.Setting, arguments: cli.Rest }
  where options.solutions is none, "--solutions can't be given with a command"

pub type Repeats = u32 where it >= 2, "must be at least 2"
pub type TimeLimit = Duration where it > 0s, "must be more than 0s"

Options is cli.Cli {
  cases as "--cases FOLDER",
  room as "--room SIZE",
  step as "--step SIZE",
  timeout as "--timeout TIME",
  solutions as "--solutions FILE",
  margin as "--margin PERCENT",
  at_most as "--at-most SIZE",
  verbose as "-v --verbose"
}

CommandLine is cli.Cli { program as "PROGRAM", arguments as "ARGUMENT" }

pub type Job = single(program: Text, arguments: List<Text>) | list(Path)

pub fn read() -> (Options, Job) {
  // std/cli can't make PROGRAM optional, so a line that has none is read again without it.
  line = cli.read<CommandLine>("memlimit") catch e {
    if e.reason is not :too_few { fail e }
    options = cli.read<Options>("memlimit")
    list = options.solutions?.path() else fail e
    return (options, :list(list))
  }

  job = Job.single(line.program.text(), line.arguments.texts())
  (line.options, job)
}

pub fn Options.plan(self) -> Plan {
  Plan { room: @room.bytes, step: @step.bytes, repeats: @repeats }
}

// The margin's default isn't on its field, since it's a mistake to give --margin without a list.
pub fn Options.policy(self) -> Policy {
  Policy { margin: @margin else default_margin, at_most: @at_most }
}
