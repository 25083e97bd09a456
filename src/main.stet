// The reseal command. Only this module reads or writes files.
import cli
import io
import ./layout { Cycle, Layout, Overlap }
import ./parse { InvalidLine, NoFields }
import ./report

// Repairs the mirrors, totals and checksums in a binary block that was edited by hand.
type Command =
  | check(layout: cli.File, block: cli.File)  // list the fields that are wrong
  | order(layout: cli.File)  // list the fields in the order that they're calculated

Command is cli.Cli

table Exit    | code: u8 {
  unsealed    | 1
  bad_input   | 2
  not_written | 3
}

// Ends the run, with a message for standard error.
data Stop { exit: Exit, message: Text }

fn stop(exit: Exit, path: Path, message: Str) -> Stop {
  Stop { exit, message: "{path.display()}: {message}" }
}

fn read_layout(path: Path) -> Layout fails Stop {
  text = io.read_text(path) catch e { fail Stop { exit: :bad_input, message: e.unquoted() } }
  parse.parse_layout(text) catch e {
    fail stop(:bad_input, path, match e {
      InvalidLine(invalid) => "line {invalid.line_number}: {invalid.message}"
      NoFields(_) => "it declares no derived field"
      Overlap(overlap) => report.overlap(overlap)
      Cycle(cycle) => report.cycle(cycle)
    })
  }
}

fn read_block(layout: Layout, path: Path) -> List<u8> fails Stop {
  block = io.read(path) catch e { fail Stop { exit: :bad_input, message: e.unquoted() } }
  if layout.misfit(block.size) is some(reason) {
    fail stop(:bad_input, path, report.misfit(reason, block.size))
  }

  block
}

fn print(text: Str) fails Stop {
  io.write_stdout(text) catch e {
    fail Stop { exit: :not_written, message: "the report was lost: {e.unquoted()}" }
  }
}

fn check(layout: Layout, path: Path) -> u8 fails Stop {
  block = read_block(layout, path)
  broken = layout.broken_fields(block)
  print(report.broken(layout, broken, block))
  print("Wrong fields: {broken.size} of {layout.fields.size}.\n")
  if broken.is_empty() { 0 } else { Exit.unsealed.code }
}

fn run(command: Command) -> u8 fails Stop {
  match command {
    :check(layout, block) => return check(read_layout(layout.path()), block.path())
    :order(layout) => print(report.order(read_layout(layout.path())))
  }

  0
}

fn main() -> u8 {
  command = cli.read<Command>("reseal") catch e { return cli.report(e) }
  run(command) catch e {
    io.print_error("reseal: {e.message.trim_end()}")
    e.exit.code
  }
}
