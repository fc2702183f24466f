// Saves a command's output, without harming an input or, unless it's forced to, any other file.
//
// Without --force, it looks for a file at the output's path three times: before any input is read,
// as the save begins, and as it ends. Only the last is needed to protect that file. The other two
// spare the user a long wait for a refusal.
import cli
import file_changes { Writer }
import io
import ./refusal { Refusal }

// Whether it has looked at this path, and found neither a regular file nor a link to one.
pub spec fn has_seen_no_file(path: Path) -> Bool {
  any io.stat(seen) returned found {
    seen == path and not (found is some(stat) and stat.kind == :file)
  }
}

spec fn has_seen_device(path: Path) -> Bool {
  any io.stat(seen) returned found { seen == path and found?.kind == :char_device }
}

// Whether it has seen that no input is the file at this path.
pub spec fn has_seen_no_input_at(path: Path, inputs: [cli.File]) -> Bool {
  every input in inputs { io.is_same_file(input.path(), path) returned false }
}

// Whether it has followed each input's links, and found no file that a save would take for a
// leftover.
pub spec fn has_seen_no_leftover(inputs: [cli.File]) -> Bool {
  every input in inputs {
    (any io.real_path(seen) returned real {
      seen == input.path() and not real.ends_with(".saving~")
    }) or io.real_path(input.path()) failed io.Error { reason: :missing | :not_folder, .. }
  }
}

// Call it before any input is read. It fails if the output can't be saved without harm.
pub fn check_before_reading(inputs: [cli.File], output: cli.File, force: Bool) {
  claim if succeeds {
    has_seen_no_leftover(inputs) and has_seen_no_input_at(output.path(), inputs)
  }

  claim if succeeds { force or has_seen_no_file(output.path()) }

  for input in inputs { refuse_leftover(input) }
  for input in inputs { refuse_input_as_output(input, output) }
  if not force { refuse_existing(output) }
}

// A killed save leaves a hidden file, which the next save of the same output removes.
fn refuse_leftover(input: cli.File) {
  // A pipe has no real path, and a missing file is reported when it's opened.
  real = io.real_path(input.path()) catch io.Error { reason: :missing | :not_folder, .. } { return }
  if real.ends_with(".saving~") {
    fail refusal.of_file(
      input.text(),
      "a save may remove a file whose name ends in .saving~, so rename it first",
    )
  }
}

fn refuse_input_as_output(input: cli.File, output: cli.File) {
  if io.is_same_file(input.path(), output.path()) {
    fail refusal.of_file(input.text(), "it's an input, so it can't be the output")
  }
}

// Anything but a regular file is left to the save, which accepts /dev/null and refuses a folder.
fn refuse_existing(output: cli.File) {
  if io.stat(output.path())?.kind == :file { fail already_exists(output) }
}

fn already_exists(output: cli.File) -> Refusal {
  refusal.of_file(output.text(), "it already exists, and is only replaced with --force")
}

// Without --force, it refuses a file that's there when it begins, or when its own is on the disk.
//
// A save that can only make a new file would leave no moment unguarded. But it makes every other
// save of that name fail as busy while it runs, even one with --force.
pub fn save<E>(
  output: cli.File,
  force: Bool,
  fill: fn(fn([u8]) fails io.Error) fails E | io.Error,
) {
  claim never uses files except [
    files.read,
    io.save_with,
    file_changes.save_by_writer,
    Writer.add,
    Writer.sync,
  ]
  claim before io.save_with(target, _, _) {
    target == output.path() and (force or has_seen_device(target))
  }

  claim before file_changes.save_by_writer(target, _, _) {
    target == output.path() and has_seen_no_file(target)
  }

  path = output.path()
  found = if force { none } else { io.stat(path) }

  // A Writer can't write to /dev/null, which has nothing to lose.
  if force or found?.kind == :char_device {
    io.save_with(path, fill)
    return
  }

  // A file may have appeared since `check_before_reading`, as `clean` scanned its runs.
  if found?.kind == :file { fail already_exists(output) }
  file_changes.save_by_writer(path, writer => {
    // The recording only gets its name if this succeeds.
    claim if succeeds {
      last look_again(_, seen) returned _ and seen.path() == output.path()
    }

    fill(bytes => writer.add(bytes))
    look_again(edit writer, output)
  })
}

// The save would sync anyway, but that can take seconds, so it has to come before the last look.
fn look_again(edit writer: Writer, output: cli.File) {
  claim before io.stat(_) { Writer.sync returned _ }
  claim if succeeds { has_seen_no_file(output.path()) }

  writer.sync()
  refuse_existing(output)
}
