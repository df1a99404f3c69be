// scout STORE [SCRIPT]
//
// Runs a script against a store, and answers each step before it takes the next.
import cli
import io
import streams
import system
import ./script { Step, SyntaxError }
import ./steps
import ./store { Misuse, Store }

const byte_order_mark = "\u{feff}"

// Runs a script of interleaved transactions against a store of scouting reports.
data Options {
  store: cli.File,    // the store's folder, which is created if it's missing
  script: cli.File?,  // the steps to run, which are otherwise read from standard input
}

Options is cli.Cli { store as "STORE", script as "SCRIPT" }

// A commit's answer is its acknowledgment, so answers aren't held in a buffer.
fn answer(edit store: Store, step: Step) { io.write_stdout("{steps.perform(edit store, step)}\n") }

fn run_line(edit store: Store, lines: streams.LineReader) {
  line = if lines.number == 1 {
    lines.line().strip_prefix(byte_order_mark) else lines.line()
  } else {
    lines.line()
  }

  if not lines.line_with_ending().ends_with("\n") { script.check_unended(line) }
  if script.parse(line) is some(step) { answer(edit store, step) }
}

fn report_mistake(line_number: Int, mistake: LogLine) -> u8 {
  io.report(1, "scout: line {line_number}: {mistake}")
}

// Returns the exit code.
fn run(options: Options) -> u8 {
  var input = io.reader_or_stdin(options.script?.path())
  var store = Store.open(options.store.path()), lines = streams.LineReader.new(system.no_limit)
  while lines.next(() => input.next()) {
    run_line(edit store, lines) catch e {
      return match e {
        SyntaxError(mistake) => report_mistake(lines.number, "{mistake}")
        Misuse(mistake) => report_mistake(lines.number, "{mistake}")
        else => fail e
      }
    }
  }

  for transaction in store.open_transactions() { answer(edit store, :abandon(transaction)) }
  0
}

fn main() -> u8 {
  options = cli.read<Options>("scout") catch e { return cli.report(e) }
  run(options) catch e { io.report(2, "scout: {e}") }
}
