// The command line of trajclean.
import cli
import io
import system
import ./recording { Recording }
import ./refusal { Refusal }
import ./text_form
import ./topology { Topology }

// Joins restarted molecular recordings, removes the water and makes the molecules whole.
type Command =
  | dump(file: cli.File)               // print a recording as text
  | pack(text: cli.File, PackOptions)  // make a recording from its text form

data PackOptions {
  out: cli.File,  // the recording to write
}

Command is cli.Cli
PackOptions is cli.Cli { out as "-o --out FILE" }

fn log(message: Str) { Log.line("trajclean: {system.unquoted_line(message)}") }

fn refuse_to_overwrite(input: cli.File, output: Path) {
  if io.is_same_file(input.path(), output) {
    fail refusal.of_file(input.text(), "it's an input, so it can't be the output")
  }
}

fn scan(file: cli.File) -> (Recording, Topology) {
  (found, topology) = recording.scan(file.path(), file.text())
  if found.is_cut_short {
    log("{found.name}: warning: its last frame is cut short, and is left out")
  }

  (found, topology)
}

fn dump(file: cli.File) {
  (found, topology) = scan(file)
  every_atom = List.filled_by(topology.atoms.size, atom => u32(atom))
  io.with_stdout(add => {
    add(text_form.header_text(found.restart, topology))
    found.each_frame(found.steps().size, every_atom, frame => add(text_form.frame_text(frame)))
  })
}

fn pack(text: cli.File, output: Path) {
  refuse_to_overwrite(text, output)
  var packer = text_form.Packer.new(), line_number = 0
  io.save_with(output, add => {
    io.reader(text.path()).each_line(line => {
      line_number += 1
      add(packer.read_line(line))
    }) catch text_form.Problem(problem) {
      fail refusal.of_file(text.text(), "line {line_number}: {problem.message}")
    }

    add(packer.finish() catch problem { fail refusal.of_file(text.text(), problem.message) })
  })
}

fn run(command: Command) {
  match command {
    :dump(file) => dump(file)
    :pack(text, options) => pack(text, options.out.path())
  }
}

fn main() -> u8 {
  command = cli.read<Command>("trajclean") catch e { return cli.report(e) }
  run(command) catch failure {
    return match failure {
      Refusal(refused) => io.report(1, "trajclean: {system.unquoted_line(refused.message)}")
      io.Error(e) => io.report(2, "trajclean: {system.unquoted_line(e.unquoted())}")
    }
  }

  0
}
