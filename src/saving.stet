// Saves the plan that --save names, prints the cards, and puts the old plan back if they're lost.
import cli
import file_details
import io
import ./failure { Failure }
import ./plan_file { Plan }

// The file that a plan is to be saved in, and what it holds until then.
pub type Destination { path: Path, contents: List<u8>? }

// Fails unless the file is missing, is empty or holds a plan.
pub fn Destination.check(file: cli.File) -> Destination {
  claim if succeeds and result.contents is some(held) {
    held.is_empty() or Plan.read(held) returns _
  }

  path = file.path()
  contents = read_if_there(path) catch e { fail cannot_save(e) }
  if contents is some(held) and not held.is_empty() {
    _ = Plan.read(held) catch e {
      fail Failure.bad_input("{file} isn't a plan, so it won't be replaced: {e}")
    }
  }

  Destination { path, contents }
}

// A pipe or a device holds nothing to lose, and reading it might never end.
fn read_if_there(path: Path) -> List<u8>? {
  found = try io.stat(path)
  if found.kind is :file { io.read(path) } else { List<u8>() }
}

fn cannot_save(error: io.Error) -> Failure { :cannot_write("the plan can't be saved: {error}") }

// A save follows a link, but a removal would take the link and leave the plan.
fn Destination.put_back(self) {
  if @contents is some(held) {
    io.save(@path, held)
  } else {
    io.remove(file_details.resolve_link(@path))
  }
}

// The plan is saved first, so that there are no cards without it. If they're then lost, it's put
// back, so that a second try starts from the cards that people really have.
pub fn deliver(output: Str, plan: Plan, destination: Destination?) {
  claim if fails { fails Failure.cannot_write(_) }
  claim before io.write_stdout(_) {
    destination is none or any io.save(_, saved) returned _ { saved == plan.written().bytes }
  }

  if destination is some(file) {
    io.save(file.path, plan.written()) catch e { fail cannot_save(e) }
  }

  io.write_stdout(output) catch lost {
    message = "the output is incomplete: {lost}"
    if destination is some(file) {
      file.put_back() catch e {
        fail Failure.cannot_write("{message}, and the new plan couldn't be taken back: {e}")
      }
    }

    fail Failure.cannot_write(message)
  }
}
