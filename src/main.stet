// The reseal command. Only this module reads or writes files.
import cli
import file_details
import io
import ./explain { Explanation }
import ./field { Overflow }
import ./history { History }
import ./layout { Cycle, Layout, Overlap, all_fit, is_sealed }
import ./mirrors { Conflicts }
import ./parse { InvalidLine, NoFields }
import ./repair { BrokenOriginal, Unsettled, can_repair }
import ./report
import ./stops

// Only a repair writes a file, and only by way of the function that saves its result.
claim never uses files except [files.read, Job.save]

// Repairs the mirrors, totals and checksums in a binary block that was edited by hand.
type Command =
  | repair(layout: cli.File, block: cli.File, Repair)  // recalculate the fields that are wrong
  | check(layout: cli.File, block: cli.File)  // list the fields that are wrong
  | order(layout: cli.File)  // list the fields in the order that they're calculated

data Repair {
  original: cli.File?,  // the block before it was edited, to tell which copy of a mirror changed
  trust_sources: Bool,  // with no original, overwrite each mirror's copy from its source
  out: cli.File?,       // save the result here, rather than over BLOCK
  dry_run: Bool,        // explain the changes, but save nothing
} where original is none or not trust_sources, "--trust-sources can't be used with --original"

Command is cli.Cli

Repair is cli.Cli {
  original as "--original FILE", out as "-o --out FILE", dry_run as "-n --dry-run"
}

table Exit    | code: u8 {
  unsealed    | 1
  bad_input   | 2
  not_written | 3
}

// Ends the run, with a message for standard error.
data Stop { exit: Exit, message: Text }

// What a repair needs, apart from the edited block's bytes. The paths say which file to blame.
data Job { layout: Layout, history: History, path: Path, original_path: Path? }

fn stop(exit: Exit, path: Path, message: Str) -> Stop {
  Stop { exit, message: "{path.display()}: {message}" }
}

fn io_stop(exit: Exit, error: io.Error) -> Stop { Stop { exit, message: error.unquoted() } }

fn read_layout(path: Path) -> Layout fails Stop {
  text = io.read_text(path) catch e { fail io_stop(:bad_input, e) }
  parse.parse_layout(text) catch e {
    fail stop(:bad_input, path, match e {
      InvalidLine(invalid) => "line {invalid.line_number}: {invalid.message}"
      NoFields(_) => "it declares no derived field"
      Overlap(overlap) => stops.overlap(overlap)
      Cycle(cycle) => stops.cycle(cycle)
    })
  }
}

fn read_file(path: Path) -> List<u8> fails Stop {
  io.read(path) catch e { fail io_stop(:bad_input, e) }
}

// Passes a pipe or a device unread, since it may never end.
fn check_readable(path: Path) fails Stop {
  stat = io.stat(path) catch e { fail io_stop(:bad_input, e) }
  if stat?.kind is none | some(:file | :folder) { _ = read_file(path) }
}

fn check_size(layout: Layout, path: Path, block: [u8], history: History = :unknown) fails Stop {
  if layout.misfit(block.size, history.original_size()) is some(reason) {
    fail stop(:bad_input, path, stops.misfit(reason, block.size))
  }
}

fn print(text: Str) fails Stop {
  io.write_stdout(text) catch e {
    fail Stop { exit: :not_written, message: "the report was lost: {e.unquoted()}" }
  }
}

fn check(layout: Layout, path: Path) -> u8 fails Stop {
  claim if succeeds {
    last read_file returned bytes
      and all_fit(layout, bytes.size)
      and (result == 0) == is_sealed(layout, bytes)
  }

  block = read_file(path)
  check_size(layout, path, block)
  broken = layout.broken_fields(block)
  print(report.broken(layout, broken, block))
  print("Wrong fields: {broken.size} of {layout.fields.size}.\n")
  if broken.is_empty() { 0 } else { Exit.unsealed.code }
}

fn Job.run(self, edited: [u8]) -> (List<u8>, Explanation) fails Stop {
  // The block is the repair's result, and the explanation compares it with the edited one.
  claim if succeeds {
    last repair.repair(_, given, _) returned repaired and given == edited and repaired == result.0
  }

  claim if succeeds {
    last explain.changes(_, _, before, after) returned explanation
      and before == edited
      and after == result.0
      and explanation == result.1
  }

  // Both are given the job's history.
  claim before repair.repair(_, _, history) { history == @history }
  claim before explain.changes(_, history, _, _) { history == @history }

  check_size(@layout, @path, edited, @history)
  repaired = @repair_or_stop(edited)
  (repaired, explain.changes(@layout, @history, edited, repaired))
}

fn Job.repair_or_stop(self, edited: [u8]) -> List<u8> fails Stop {
  proved require can_repair(@layout, edited, @history)

  repair.repair(@layout, edited, @history) catch e {
    fail match e {
      Overflow(found) => stop(:unsealed, @path, stops.overflow(found))
      Unsettled(found) => stop(:unsealed, @path, stops.unsettled(found.record))
      Conflicts(found) => stop(:unsealed, @path, stops.conflicts(@layout, found, @history, edited))
      BrokenOriginal(found) => {
        :original(before) = @history else panic("only an original can be broken")
        path = @original_path else panic("an original was read from a file")
        stop(:unsealed, path, stops.broken_original(@layout, found.fields, before))
      }
    }
  }
}

// Whether this is a regular file whose mode doesn't let everyone read it.
fn is_private(path: Path) -> Bool fails Stop {
  metadata = file_details.metadata(path, follow: true) catch e { fail io_stop(:bad_input, e) }
  metadata is some(file) and file.kind is :file and (file.mode & 0o444) != 0o444
}

// Repairs the block, and saves it as `out`, or else in place. Other runs that save to the same file
// wait their turn, and a file that needs no change isn't replaced.
fn Job.save(self, out: Path?) -> Explanation fails Stop {
  // Whether `out` is new is only known during a turn, and may change between two of them.
  ways: List<Way> = if out is not none and is_private(@path) {
    [:create_private, :replace_existing]
  } else {
    [:create_or_replace]
  }

  loop {
    for way in ways {
      if @save_in_turn(out, way) is some(explanation) { return explanation }
    }
  }
}

// How a turn saves a file. One that's replaced keeps its mode, and a private one gets mode 600.
table Way           | may_create: Bool | may_replace: Bool {
  create_or_replace | true             | true
  create_private    | true             | false
  replace_existing  | false            | true
}

// Ends a turn with nothing saved.
data Declined {}

// Returns none if the file is there and may not be replaced, or is missing and may not be created.
fn Job.save_in_turn(self, out: Path?, way: Way) -> Explanation? fails Stop {
  var explanation: Explanation? = none
  {
    if way is :create_private {
      io.update_private(out else @path, contents => {
        claim if succeeds {
          contents is none and is_repair_to_save(out, contents, result)
        }

        @new_contents(out, :create_private, contents, edit explanation)
      })
    } else {
      io.update(out else @path, contents => {
        claim if succeeds {
          (way.may_create or contents is not none) and is_repair_to_save(out, contents, result)
        }

        @new_contents(out, way, contents, edit explanation)
      })
    }
  } catch e {
    match e {
      Declined(_) => return none
      Stop(stopped) => fail stopped
      io.Error(error) => {
        // An update in place reads the block too, and doesn't say which step went wrong.
        if out is none { check_readable(@path) }
        fail io_stop(:not_written, error)
      }
    }
  }

  explanation else panic("an update that succeeds has made its change")
}

// Takes the file's contents during a turn, and returns what to save. A failure leaves the file as
// it was.
fn Job.new_contents(
  self,
  out: Path?,
  way: Way,
  contents: [u8]?,
  edit explanation: Explanation?,
) -> List<u8> fails Declined | Stop {
  is_allowed = if contents is none { way.may_create } else { way.may_replace }
  if not is_allowed { fail Declined {} }

  // The block is read during the turn, since `out` may be another name for it.
  (repaired, changes) = if out is none {
    @run(contents else fail io_stop(:bad_input, io.error(@path, :missing)))
  } else {
    @run(read_file(@path))
  }

  explanation = changes
  repaired
}

// The bytes are the latest repair's result, and its block was read during this turn.
spec fn is_repair_to_save(out: Path?, contents: [u8]?, saved: [u8]) -> Bool {
  last repair.repair(_, given, _) returned repaired
    and repaired == saved
    and if out is none {
      contents == given
    } else {
      last read_file returned bytes and bytes == given
    }
}

fn refuse_to_overwrite(target: Path, input: Path, role: Str) fails Stop {
  is_same = io.is_same_file(target, input) catch e { fail io_stop(:bad_input, e) }
  if is_same {
    fail stop(:bad_input, target, "the result can't be saved over the {role}")
  }
}

fn read_history(options: Repair, target: Path) -> History fails Stop {
  file = options.original else {
    return if options.trust_sources { :sources_are_right } else { :unknown }
  }

  refuse_to_overwrite(target, file.path(), "original")
  :original(read_file(file.path()))
}

fn repair_file(layout_path: Path, path: Path, options: Repair) fails Stop {
  claim if options.dry_run { io.update never called and io.update_private never called }

  // Any other run that succeeds has saved, just once, and where it was told to.
  claim if succeeds and not options.dry_run { io.update returned _ or io.update_private returned _ }
  claim before io.update(saved) {
    saved == (options.out?.path() else path)
      and not (io.update returned _ or io.update_private returned _)
  }

  claim before io.update_private(saved) {
    saved == options.out?.path() and not (io.update returned _ or io.update_private returned _)
  }

  // Every write takes its turn, and replaces a whole regular file.
  claim never uses files except [files.read, io.update, io.update_private]

  // A mirror's copies are only judged without an original, or overwritten, if the options say so.
  claim before repair.repair(_, _, history) {
    (history is :original(_)) == (options.original is not none)
      and (history is :sources_are_right) == options.trust_sources
  }

  // The original is what was read from the file that the options name.
  claim before repair.repair(_, _, history) {
    if history is :original(given) and options.original is some(file) {
      any read_file(name) returned bytes { name == file.path() and given == bytes }
    }
  }

  layout = read_layout(layout_path)
  target = options.out?.path() else path
  refuse_to_overwrite(target, layout_path, "layout")

  history = read_history(options, target)
  job = Job { layout, history, path, original_path: options.original?.path() }
  explanation = if options.dry_run {
    job.run(read_file(path)).1
  } else {
    job.save(options.out?.path())
  }

  label = if options.dry_run { "Fields that would change" } else { "Changed fields" }
  summary = "{label}: {explanation.changed_count} of {job.layout.fields.size}.\n"
  print(explanation.text + summary) catch e {
    if options.dry_run { fail e }
    fail Stop { ..e, message: "the result was saved, but {e.message}" }
  }
}

fn run(command: Command) -> u8 fails Stop {
  match command {
    :repair(layout, block, options) => repair_file(layout.path(), block.path(), options)
    :check(layout, block) => return check(read_layout(layout.path()), block.path())
    :order(layout) => print(report.order(read_layout(layout.path())))
  }

  0
}

fn main() -> u8 {
  command = cli.read<Command>("reseal") catch e { return cli.report(e) }
  run(command) catch e {
    io.print_error("reseal: {e.message.trim_end()}")
    e.exit.code
  }
}
