// The command line: reads the two files, runs one command on them, and chooses the exit code.
import cli
import io
import system
import ./calls { Call }
import ./codes { Code }
import ./entries { BadFile }
import ./lifts
import ./missing_covers { are_covers_in_doubt }
import ./plans
import ./ports { Port }
import ./problems { is_sound }
import ./profiles
import ./stows { Stow }
import ./warnings { needs_a_warning }
import ./wording

// Decodes six-digit stowage positions (bay, row, tier). SHIP is a ship profile, and POSITIONS is a
// list of codes, or - for standard input.
type Command =
  | describe(ship: cli.File, positions: cli.FileOrDash)  // say in words where each box is
  | check(ship: cli.File, positions: cli.FileOrDash)     // report overlaps and unsupported boxes
  // list the boxes to lift off to reach one
  | lift(ship: cli.File, positions: cli.FileOrDash, code: Text)
  // plan the call at a port, step by step
  | discharge(ship: cli.File, positions: cli.FileOrDash, port: Text)
  // list the positions after that call
  | sail(ship: cli.File, positions: cli.FileOrDash, port: Text)

Command is cli.Cli

const exit_ok: u8 = 0
const exit_needs_attention: u8 = 1  // A problem, a missing cover or a box with no place.
const exit_bad_input: u8 = 2
const exit_output_lost: u8 = 3

// Ends the run, with lines for standard error.
data Stop { exit_code: u8, messages: List<Text> }

fn refuse(message: Str) -> Stop { Stop { exit_code: exit_bad_input, messages: [message] } }

fn read_lines(path: Path?) -> List<Text> {
  var lines = List<Text>()
  io.reader_or_stdin(path).each_line(piece => entries.add_lines(edit lines, piece)) catch e {
    fail refuse("{e.unquoted()}")
  }

  lines
}

fn refuse_file(name: Str, bad: BadFile) -> Stop {
  Stop { exit_code: exit_bad_input, messages: bad.messages.map(message => "{name}: {message}") }
}

fn load(profile: cli.File, positions: cli.FileOrDash) -> Stow {
  ship = profiles.parse(read_lines(profile.path())) catch BadFile(bad) {
    fail refuse_file(profile.text(), bad)
  }

  stows.parse(ship, read_lines(positions.path())) catch BadFile(bad) {
    fail refuse_file(
      if positions.file() is some(file) { file.text() } else { "standard input" },
      bad,
    )
  }
}

spec fn listing(lines: [Text]) -> [u8] { lines.flat_map(line => "{line}\n".bytes) }

fn print_lines(lines: [Text]) {
  claim if succeeds { io.printed() == listing(lines) } else { fails Stop { exit_code: 3, .. } }

  io.with_stdout(add => for line in lines { add("{line}\n") }) catch e {
    fail Stop { exit_code: exit_output_lost, messages: ["the output is incomplete: {e.text()}"] }
  }
}

// Ends a command that has printed its answer, with any warnings about it.
fn finish(take messages: List<Text>) -> u8 {
  if messages.is_empty() { return exit_ok }
  fail Stop { exit_code: exit_needs_attention, messages }
}

fn describe(stow: Stow) -> u8 {
  claim if succeeds {
    result == 0
      and io.printed() == listing(stow.counts.keys().map(code => wording.describe(stow, code)))
  } else {
    print_lines failed _ and fails Stop { exit_code: 3, .. }
  }

  print_lines(stow.counts.map((code, _) => wording.describe(stow, code)))
  exit_ok
}

fn check(stow: Stow) -> u8 {
  claim if succeeds {
    result == if is_sound(stow) { 0 } else { 1 }
  } else {
    print_lines failed _ and fails Stop { exit_code: 3, .. }
  }

  claim if succeeds and not is_sound(stow) { io.printed() == listing(wording.problem_lines(stow)) }

  lines = wording.problem_lines(stow)
  if lines.is_empty() {
    print_lines(["no problems in {stow.counts.size.with_noun("box", "boxes")}"])
    return exit_ok
  }

  print_lines(lines)
  exit_needs_attention
}

fn lift(stow: Stow, wanted: Code) -> u8 {
  spec to_lift = lifts.lifting_list(stow, [wanted])
  claim if not stow.has(wanted) {
    fails Stop { exit_code: 2, .. }
  } else if print_lines failed _ {
    fails Stop { exit_code: 3, .. }
  } else if is_sound(stow) and not are_covers_in_doubt(stow.ship, [wanted] + to_lift) {
    succeeds and result == 0
  } else {
    fails Stop { exit_code: 1, .. }
  }

  claim if succeeds or fails Stop { exit_code: 1, .. } {
    io.printed() == listing(to_lift.map(code => "{code}"))
  }

  if not stow.has(wanted) { fail refuse(wording.not_on_board(stow, wanted)) }
  list = lifts.lifting_list(stow, [wanted])
  print_lines(list.map(code => "{code}"))
  finish(warnings.for_lift(stow, [wanted] + list))
}

fn parse_port(name: Str) -> Port { Port.of(name) else fail refuse(ports.refusal(name)) }

fn plan_call(stow: Stow, port: Port) -> Call {
  claim if not any box: Code { stow.is_for(box, port) } {
    fails Stop { exit_code: 2, .. }
  } else if is_sound(stow) {
    succeeds and identical(result.arrival, stow) and result.port == port
  } else {
    fails Stop { exit_code: 1, .. }
  }

  claim every plans.plan(_, _) returned call { succeeds and identical(result, call) }
  claim if succeeds { plans.plan returned _ }

  if stow.boxes_for(port).is_empty() { fail refuse("no box is for {port}") }

  problem_count = wording.problem_lines(stow).size
  if problem_count > 0 {
    fail Stop { exit_code: exit_needs_attention, messages: [wording.problems_found(problem_count)] }
  }

  plans.plan(stow, port)
}

// What to print of a port call: its steps for `discharge`, or the positions after it for `sail`.
type Report = steps | positions

fn report_call(call: Call, report: Report) -> u8 {
  spec lines = if report == :steps { wording.plan_lines(call) } else { wording.sailing_lines(call) }
  claim if print_lines failed _ {
    fails Stop { exit_code: 3, .. }
  } else {
    io.printed() == listing(lines)
      and if needs_a_warning(call) {
        fails Stop { exit_code: 1, .. }
      } else {
        succeeds and result == 0
      }
  }

  match report {
    :steps => print_lines(wording.plan_lines(call))
    :positions => print_lines(wording.sailing_lines(call))
  }

  finish(warnings.for_call(call))
}

fn run() -> u8 {
  command = cli.read<Command>("slots", prints_help: false) catch e {
    if e.reason != :help { return cli.report(e) }
    print_lines(e.help.map(line => "{line}"))
    return exit_ok
  }

  match command {
    :describe(ship, positions) => describe(load(ship, positions))
    :check(ship, positions) => check(load(ship, positions))
    :lift(ship, positions, digits) => {
      wanted = Code.parse(digits) else fail refuse("expected six digits, not \"{digits}\"")
      lift(load(ship, positions), wanted)
    }
    :discharge(ship, positions, name) | :sail(ship, positions, name) => {
      port = parse_port(name)
      call = plan_call(load(ship, positions), port)
      report_call(call, if command is :discharge(_, _, _) { :steps } else { :positions })
    }
  }
}

fn main() -> u8 {
  // What a command prints is all that's printed, and its exit code is the program's.
  claim print_lines.calls.size <= 1
  claim never uses Stdout except [print_lines, cli.read, cli.report]
  claim every describe(_) returned code { result == code }
  claim every check(_) returned code { result == code }
  claim every lift(_, _) returned code { result == code }
  claim every lift(_, _) failed stop { result == stop.exit_code }
  claim every report_call(_, _) returned code { result == code }
  claim every report_call(_, _) failed stop { result == stop.exit_code }
  claim every plan_call(_, _) failed stop { result == stop.exit_code and print_lines never called }
  claim if parse_port failed _ { result == 2 and print_lines never called }
  claim if print_lines failed _ { result == 3 }
  claim if load failed _ or read_lines failed _ or profiles.parse failed _ or stows.parse failed _ {
    result == 2 and print_lines never called
  }

  // Only `print_lines` notices a write that fails, so `cli` mustn't print or exit by itself.
  claim Console.line never called and Exit.quit never called
  claim if result == 0 { print_lines returned _ }

  run() catch stop {
    for message in stop.messages { Log.line("slots: {system.unquoted_line(message)}") }
    stop.exit_code
  }
}
