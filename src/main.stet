// The command line of trajclean.
import cli
import io
import system
import ./cleaning { LostTouch }
import ./frame { Frame }
import ./gathering
import ./recording { Recording }
import ./refusal { Refusal }
import ./report
import ./saving { has_seen_no_file, has_seen_no_input_at, has_seen_no_leftover }
import ./selection
import ./series { Series }
import ./stretch { Stretch }
import ./text_form
import ./topology { Topology }
import ./warnings { warn }

// Joins restarted molecular recordings, removes the water and makes the molecules whole.
type Command =
  | clean(runs: Runs, CleanOptions)    // join the runs, and write one clean recording
  | info(file: cli.File)               // list a recording's groups and frames, and check it
  | dump(file: cli.File)               // print a recording as text
  | pack(text: cli.File, PackOptions)  // make a recording from its text form

type Runs = List<cli.File> where it.size > 0

data CleanOptions {
  out: cli.File,       // the recording to write
  select: List<Text>,  // keep just the molecules with an atom in GROUP
  water: List<Text>,   // treat GROUP as water too, like SOL, WAT and HOH
  omit: List<Text>,    // leave out the atoms named NAME, where a * at the end stands for any ending
  drift: Bool,         // let the molecules drift apart after the first frame, so that none jumps
  stretch: Stretch,
  force: Bool,  // replace the output if it already exists
}

data PackOptions {
  out: cli.File,  // the recording to write
  force: Bool,    // replace the output if it already exists
}

Command is cli.Cli

CleanOptions is cli.Cli {
  out as "-o --out FILE",
  select as "-s --select GROUP",
  water as "--water GROUP",
  omit as "--omit NAME"
}

PackOptions is cli.Cli { out as "-o --out FILE" }

// Nothing changes a file but `save`, which has its own claims, as its two callers do.
claim never uses files except [files.read, saving.save]
claim never uses saving.save except [clean, pack]

// A file's name may have control characters in it, which this escapes.
fn print(line: Str) { io.with_stdout(add => add("{system.unquoted_line(line)}\n")) }

fn scan(file: cli.File) -> (Recording, Topology) {
  (found, topology) = recording.scan(file.path(), file.text())
  warnings.warn_if_cut_short(found)
  (found, topology)
}

// Whether the series has a recording for each of these files and no other, and each file holds the
// series's atoms and bonds, and then that recording's frames.
spec fn is_series_of(joined: Series, runs: [cli.File]) -> Bool {
  joined.recordings.size == runs.size
    and (every file in runs {
      any found in joined.recordings { found.path == file.path() }
    })
    and (every found in joined.recordings {
      any file in runs { found.path == file.path() }
    })
    and every found in joined.recordings {
      every contents: List<u8> {
        if io.holds(found.path.display(), contents) { found.describes(contents, joined.topology) }
      }
    }
}

fn join(runs: Runs) -> Series {
  claim never uses files except [files.read]
  claim if succeeds { is_series_of(result, runs) }

  (first, topology) = scan(runs[0])
  var joined = Series.new(first, topology)
  for at, file in runs[1..] {
    invariant is_series_of(joined, runs[..=at])

    (next, its_topology) = scan(file)
    joined.add(next, its_topology)
  }

  joined
}

fn clean(runs: Runs, options: CleanOptions) {
  // `cleaning.write` says what's written. It's given the runs, the molecules and the frames that
  // were asked for.
  claim before cleaning.write(joined, kept, choice, mode, _) {
    request = selection.Request {
      groups: options.select,
      other_water: options.water,
      omit: options.omit,
    }

    is_series_of(joined, runs)
      and request.is_met_by(joined.topology, kept)
      and joined.is_choice_for(options.stretch, choice)
      and (mode == :drift) == options.drift
  }

  claim if succeeds { cleaning.write returned _ and cleaning.write never failed }
  claim cleaning.write.calls.size <= 1

  // It warns of what's true of the output, once that's saved, and before the report.
  claim before warn(restarts, lost, steps) {
    saving.save returned _ and any cleaning.write(joined, _, _, _, _) returned its_lost {
      lost == its_lost
        and joined.has_first_missing(restarts)
        and options.stretch.has_first_missing(joined.steps(), steps)
    }
  }

  claim if succeeds { warn returned _ and warn.calls.size == 1 }
  claim before print(_) { warn returned _ }
  claim never uses warnings.log except [join, warn]

  // It saves only the output, and only once it has seen that this can't harm an input.
  claim before saving.save(output, force, _) {
    output.path() == options.out.path()
      and force == options.force
      and has_seen_no_input_at(output.path(), runs)
      and has_seen_no_leftover(runs)
  }

  // Without --force, it neither reads nor saves until it has seen that no file would be replaced.
  claim before join(_) { options.force or has_seen_no_file(options.out.path()) }
  claim before saving.save(output, _, _) { options.force or has_seen_no_file(output.path()) }

  saving.check_before_reading(runs, options.out, options.force)
  joined = join(runs)
  request = selection.Request {
    groups: options.select,
    other_water: options.water,
    omit: options.omit,
  }

  chosen = selection.select(joined.topology, request)
  choice = joined.choose_frames(options.stretch)
  mode: gathering.Mode = if options.drift { :drift } else { :together }
  var lost = List<LostTouch>()
  saving.save(options.out, options.force, add => {
    lost = cleaning.write(joined, chosen.subset, choice, mode, add)
  })

  // The output stays even if the report can't be printed, so the warnings go first.
  warn(joined.find_missing_restarts(), lost, options.stretch.find_missing_steps(joined.steps()))

  counts = joined.surviving_counts()
  for at, found in joined.recordings { print(report.kept_frames(found, counts[at], choice)) }
  print(report.kept_molecules(chosen))
}

fn info(file: cli.File) {
  (found, topology) = scan(file)
  found.check_complete()
  for line in report.contents(found, topology) { print(line) }

  // Checking the positions means reading the whole file, so the listing doesn't wait for it.
  each_frame(found, topology, _ => {})
}

fn dump(file: cli.File) {
  (found, topology) = scan(file)
  found.check_complete()
  io.with_stdout(add => {
    add(text_form.header_text(found.restart, topology))
    each_frame(found, topology, frame => add(text_form.frame_text(frame)))
  })
}

// Reads every frame, with all of its atoms, and fails at the first that's damaged.
fn each_frame<E>(found: Recording, topology: Topology, handle: fn(Frame) fails E) {
  every_atom = List.filled_by(topology.atoms.size, atom => u32(atom))
  count = found.steps().size
  input = found.open()
  for number in 0..count { handle(found.read_frame(input, number, every_atom)) }
}

fn pack(text: cli.File, options: PackOptions) {
  claim before saving.save(output, force, _) {
    output.path() == options.out.path()
      and force == options.force
      and has_seen_no_input_at(output.path(), [text])
      and has_seen_no_leftover([text])
  }

  saving.check_before_reading([text], options.out, options.force)
  saving.save(options.out, options.force, add => text_form.pack_file(text.path(), text.text(), add))
}

fn run(command: Command) {
  // Other ways to print can lose their output without failing.
  claim never uses Console except [io.with_stdout]

  match command {
    :clean(runs, options) => clean(runs, options)
    :info(file) => info(file)
    :dump(file) => dump(file)
    :pack(text, options) => pack(text, options)
  }
}

fn main() -> u8 {
  command = cli.read<Command>("trajclean") catch e { return cli.report(e) }
  run(command) catch failure {
    return match failure {
      Refusal(refused) => io.report(1, "trajclean: {system.unquoted_line(refused.message)}")
      io.Error(e) => io.report(2, "trajclean: {system.unquoted_line(e.unquoted())}")
    }
  }

  0
}
