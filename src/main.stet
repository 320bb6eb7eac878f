// The command line. All that touches a file or the terminal is here.
import cli
import io
import system
import ./audit
import ./capture { Capture, Id, Snapshot }
import ./capture_file { DamagedRecord, HeaderError, magic }
import ./passwords
import ./report
import ./rules { had_withheld_name, has_withheld_name, is_faultless_before, is_first_faulty }
import ./scene { Scene, is_valid }
import ./tree { Rejection, Tree, replay }

// Every command, even one that's added later, can only read a file by way of `load_quietly`, which
// gives it the capture with the passwords taken out, or `holds_capture`, which gives it just a yes
// or a no.
claim never uses files except [load_quietly, holds_capture, io.is_same_file, io.save_or_print]
claim never uses Stdin except [load_quietly]
claim never uses capture_file.decode except [passwords.decode_without_passwords]

// Only `save` writes a file, so its claims cover all that's written.
claim never uses io.save_or_print except [save]

// Replays a capture of an accessibility tree. Moment 0 is its snapshot, and moment N follows its
// Nth batch of changes.
data Options {
  partial: Bool,  // if the capture ends partway through a batch, leave that batch out
  command: Command,
}

type Command =
  | tree(capture: cli.File, View)    // print every node
  | read(capture: cli.File, View)    // print the reading order, with each spoken name
  | check(capture: cli.File, Check)  // find missing names, lost focus and invalid batches
  | focus(capture: cli.File)         // trace where focus goes, as modal dialogs open and close
  | save(capture: cli.File, Save)    // save the first faulty moment as a snapshot

data View {
  at: Size?,  // the moment to show, if not the last
}

data Check {
  at: Size?,  // list the faults of just this moment
}

data Save {
  out: cli.File,  // where to write the snapshot
  at: Size?,      // save this moment instead
}

Options is cli.Cli { command as "COMMAND" }
View is cli.Cli { at as "--at MOMENT" }
Check is cli.Cli { at as "--at MOMENT" }
Save is cli.Cli { out as "-o --out", at as "--at MOMENT" }

const exit_problems_found: u8 = 1
const exit_nothing_to_save: u8 = 1
const exit_bad_input: u8 = 2
const exit_not_written: u8 = 3

// Ends the command with a message on standard error.
data Stop { exit_code: u8, message: Text }

fn main() -> u8 {
  options = cli.read<Options>("axsnap") catch e { return cli.report(e) }
  run(options.command, options.partial) catch e {
    match e {
      Stop(stop) => complain(stop.exit_code, stop.message)
      Rejection(reason) => complain(exit_bad_input, "the snapshot is invalid: {reason.message()}")
    }
  }
}

fn complain(exit_code: u8, message: Str) -> u8 {
  io.report(exit_code, "axsnap: {system.unquoted_line(message)}")
}

fn run(command: Command, is_partial: Bool) -> u8 {
  var exit_code: u8 = 0
  io.with_stdout(add => {
    exit_code = dispatch(command, is_partial, line => add("{line}\n"))
  }) catch io.Error(e) {
    fail not_written(e)
  }

  exit_code
}

fn dispatch(command: Command, is_partial: Bool, print: fn(Str) fails io.Error) -> u8 {
  match command {
    :tree(file, view) => report.outline(tree_at(load_and_warn(file, is_partial), view.at), print)
    :read(file, view) =>
      report.reading_order(tree_at(load_and_warn(file, is_partial), view.at), print)
    :check(file, options) => if not check(load_and_warn(file, is_partial), options.at, print) {
      return exit_problems_found
    }
    :focus(file) => if not report.focus_trace(load_and_warn(file, is_partial), print) {
      return exit_problems_found
    }
    :save(file, options) => save(file, is_partial, options)
  }

  0
}

// Returns true if it finds nothing wrong.
fn check(capture: Capture, at: Size?, print: fn(Str) fails io.Error) -> Bool {
  // It always tells of just the withheld names, at that moment or else at any.
  claim if succeeds {
    any warn_of_unchecked(ids) returned _ {
      every id: Id {
        ids.has(id) == match at {
          none => had_withheld_name(capture, capture.batches.size, id)
          some(moment) => has_withheld_name(Scene.at(capture, moment), id)
        }
      }
    }
  }

  verdict = match at {
    none => report.history(capture, print)
    some(moment) => report.faults(tree_at(capture, moment), print)
  }

  warn_of_unchecked(verdict.unchecked)
  verdict.is_clean
}

fn warn_of_unchecked(ids: [Id]) {
  if ids.is_empty() { return }
  io.print_error("axsnap: withheld names weren't checked: {report.id_list(ids)}")
}

fn save(file: cli.File, is_partial: Bool, options: Save) {
  // The capture is never saved over.
  claim before io.save_or_print(target, _) {
    target is some(path) and io.is_same_file(file.path(), path) returned false
  }

  // Nor is any other. If `--out` is a regular file, then what it holds may be replaced.
  claim before io.save_or_print(target, _) {
    target is some(path)
      and (found_no_file(path) or every contents: List<u8> {
        if io.holds(path.display(), contents) { is_replaceable(contents) }
      })
  }

  // What's saved is the moment that was asked for, or else the first faulty one.
  claim before write_snapshot(_, snapshot) {
    any load_quietly returned capture {
      any moment: Size {
        (if options.at is some(at) { moment == at } else { is_first_faulty(capture, moment) })
          and shows_moment(snapshot, capture, moment)
      }
    }
  }

  claim never uses io.save_or_print except [write_snapshot]
  claim if succeeds { write_snapshot returned _ }

  // It never says that there's nothing to save if some moment has a fault.
  claim if fails Stop(stop) and stop.exit_code == exit_nothing_to_save {
    any load_quietly returned capture { is_faultless_before(capture, capture.batches.size + 1) }
  }

  // Nor does it say so without telling of just the withheld names.
  claim if fails Stop(stop) and stop.exit_code == exit_nothing_to_save {
    any load_quietly returned capture {
      any warn_of_unchecked(ids) returned _ {
        every id: Id {
          ids.has(id) == had_withheld_name(capture, capture.batches.size, id)
        }
      }
    }
  }

  capture = load_and_warn(file, is_partial)
  out = options.out.path()
  is_capture = io.is_same_file(file.path(), out) catch e { fail not_written(e) }
  if is_capture { fail bad_input("--out is the capture itself") }

  is_other_capture = holds_capture(out) catch e { fail not_written(e) }
  if is_other_capture {
    fail bad_input("--out holds a capture, so it wasn't replaced")
  }

  moment = options.at else match audit.first_faulty_moment(capture) {
    :faulty(first) => first
    :faultless(unchecked) => {
      warn_of_unchecked(unchecked)
      fail Stop {
        exit_code: exit_nothing_to_save,
        message: "no moment has a fault, so nothing was saved",
      }
    }
  }

  write_snapshot(out, tree_at(capture, moment).snapshot())

  // This stays off standard output, which `--out` may name.
  io.print_error("axsnap: saved moment {moment}")
}

// Returns true for a regular file that begins as a capture does, unless it's just a valid snapshot.
fn holds_capture(path: Path) -> Bool fails io.Error {
  claim every contents: List<u8> {
    if succeeds and io.holds(path.display(), contents) {
      result == not (found_no_file(path) or is_replaceable(contents))
    }
  }

  // Nothing is printed or saved.
  claim never uses files except [files.read]
  claim never uses Stdout
  claim never uses Log

  if io.stat(path)?.kind != :file { return false }

  // Any other kind of file may be huge, so this looks at its first bytes before reading it all.
  file = io.open(path)
  if file.read_exact(0, magic.size) != magic.bytes { return false }

  contents = file.read_all()
  held = passwords.decode_without_passwords(contents) catch _ { return true }
  not held.batches.is_empty()
}

spec fn found_no_file(path: Path) -> Bool {
  any io.stat(asked) returned stat { asked == path and stat?.kind != :file }
}

// It's some other kind of file, or it's a whole, valid snapshot with no batches.
spec fn is_replaceable(contents: [u8]) -> Bool {
  not contents.starts_with("AXSN")
    or (capture_file.decode(contents) returns held
      and is_valid(held.snapshot)
      and held.batches.is_empty())
}

// The snapshot stands alone, and has that moment's root, focus and nodes.
spec fn shows_moment(snapshot: Snapshot, capture: Capture, moment: Int) -> Bool {
  moment <= capture.batches.size
    and is_valid(snapshot)
    and Scene.of(snapshot).is_like(Scene.at(capture, moment))
}

fn write_snapshot(out: Path, snapshot: Snapshot) {
  bytes = capture_file.encode(snapshot)
  io.save_or_print(out, add => add(bytes)) catch e { fail not_written(e) }
}

fn not_written(error: io.Error) -> Stop { Stop { exit_code: exit_not_written, message: "{error}" } }

// Warns if an unfinished batch was left out.
fn load_and_warn(file: cli.File, is_partial: Bool) -> Capture {
  capture = load_quietly(file, is_partial)
  if capture.unfinished is not none {
    io.print_error("axsnap: left out batch {capture.batches.size + 1}, which is unfinished")
  }

  capture
}

// This is the one function that sees the input's bytes, so it's kept from printing anything.
fn load_quietly(file: cli.File, is_partial: Bool) -> Capture {
  // The result is the file's capture with its passwords taken out, and nothing is printed or saved.
  claim if succeeds {
    any io.Reader.read_all returned contents {
      result == passwords.decode_without_passwords(contents, is_partial)
    }
  }

  claim never uses files except [files.read]
  claim never uses Stdout
  claim never uses Log

  bytes = io.reader(file.path()).read_all() catch e { fail bad_input("{e}") }
  passwords.decode_without_passwords(bytes, is_partial) catch e {
    match e {
      HeaderError(:not_a_capture) => fail bad_input("{file.text()} isn't a capture")
      HeaderError(:unknown_version) => fail bad_input("{file.text()} has an unknown format version")
      DamagedRecord(record) => {
        part = if record.moment == 0 { "the snapshot" } else { "batch {record.moment}" }
        fail bad_input("{part}, from byte {record.offset}, is damaged: {record.damage.message}")
      }
      Rejection(reason) => fail reason
    }
  }
}

fn bad_input(message: Str) -> Stop { Stop { exit_code: exit_bad_input, message } }

// With no moment, this gives the last one.
fn tree_at(capture: Capture, at: Size?) -> Tree {
  claim if succeeds {
    identical(result.scene, Scene.at(capture, at else capture.batches.size))
  }

  last = capture.batches.size
  moment = at else last
  if moment > last {
    fail bad_input("there's no moment {moment}: the last is {last}")
  }

  replayed = replay(capture, moment)
  if replayed.rejected_batches > 0 {
    count = replayed.rejected_batches.with_noun("invalid batch", "invalid batches")
    io.print_error("axsnap: skipped {count}")
  }

  replayed.tree
}
