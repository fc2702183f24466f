// Which files `clean` and `pack` may replace, and what's left when a save is disturbed.
import file_details
import io
import sim
import system
import server/scenarios {
  CommandResult, check_all_or_nothing, check_concurrent, read_file, read_file_bytes, run_command,
  write_file,
}
import ../main { refused, with_tool, write_recording }
import ./runs { run_text, sample, write_overlapping_runs }

fn refused_to_replace(name: Str) -> CommandResult {
  refused("{name}: it already exists, and is only replaced with --force")
}

// Each command that saves a file, with its input.
const saving_commands: List<(Text, Text)> = [("clean", "run"), ("pack", "recording.txt")]

// Returns each way to name a file: plainly, by another path, or through one link or two.
fn each_name_for(file: Str) -> Text {
  write_file("folder/notes", "")
  file_details.make_symlink(system.any_path(file), "link")
  file_details.make_symlink("link", "second_link")
  each(file, "./{file}", "folder/../{file}", "link", "second_link")
}

// ## The inputs

test "pack doesn't overwrite its input" with scenarios {
  with_tool(() => {
    write_file("in.txt", sample)
    expect run_command("pack in.txt -o ./in.txt")
      == refused("in.txt: it's an input, so it can't be the output")
    expect read_file("in.txt") == sample
  })
}

test "clean doesn't overwrite an input" with scenarios {
  with_tool(() => {
    write_overlapping_runs()
    before = read_file_bytes("b")
    expect run_command("clean a b -o ./b") == refused("b: it's an input, so it can't be the output")
    expect read_file_bytes("b") == before
  })
}

test "an input is never replaced, however it's named" with scenarios {
  with_tool(() => {
    (command, input) = each(saving_commands)
    _ = write_recording("run", sample)
    before = read_file_bytes(input)
    expect run_command("{command} {input} -o {each_name_for(input)} {each("", "--force")}")
      == refused("{input}: it's an input, so it can't be the output")
    expect read_file_bytes(input) == before
  })
}

test "a killed save's hidden file is refused as an input, however it's named" with scenarios {
  with_tool(() => {
    (command, input) = each(saving_commands)
    _ = write_recording("run", sample)
    contents = read_file_bytes(input) else panic("it was just written")
    hidden = ".out.8d49833d188a78d0.saving~"
    write_file(hidden, contents)
    name = each_name_for(hidden)
    expect run_command("{command} {name} -o {each("out", "other", "run", "out --force")}")
      == refused("{name}: a save may remove a file whose name ends in .saving~, so rename it first")
    expect read_file_bytes(hidden) == contents and read_file_bytes("out") is none
  })
}

test "a name only counts as a hidden file's if it ends like one, past any link" with scenarios {
  with_tool(() => {
    bytes = write_recording("run", sample)
    write_file("hidden.saving~", bytes)
    write_file("folder.saving~/run.saving~.mtj", bytes)
    file_details.make_symlink("run", "link.saving~")
    expect run_command(
      "clean {each("folder.saving~/run.saving~.mtj", "link.saving~")} -o out"
    ).exit_code == 0
    expect run_command("dump hidden.saving~") == CommandResult { stdout: sample }
  })
}

// ## An output that already exists

test "a run that's taken for the output's forgotten name isn't replaced" with scenarios {
  with_tool(() => {
    write_overlapping_runs()
    before = read_file_bytes("a")
    expect run_command("clean -o a b c") == refused_to_replace("a")
    expect read_file_bytes("a") == before
  })
}

test "a file is only replaced with --force, however it's named" with scenarios {
  with_tool(() => {
    (command, input) = each(saving_commands)
    recording = write_recording("run", run_text(0, [0]))
    contents = each("", "some notes")
    write_file("old", contents)
    output = each_name_for("old")
    expect run_command("{command} {input} -o {output}") == refused_to_replace(output)
    expect read_file("old") == contents

    // That comes before any input is opened.
    expect run_command("{command} missing -o {output}") == refused_to_replace(output)
    expect run_command("{command} run/missing -o {output}") == refused_to_replace(output)

    expect run_command("{command} {input} -o {output} --force").exit_code == 0
    expect read_file_bytes("old") == recording
  })
}

test "--force makes no difference if the output isn't a file" with scenarios {
  with_tool(() => {
    (command, input) = each(saving_commands)
    start = "{command} {input} {each("", "--force")}"
    recording = write_recording("run", run_text(0, [0]))
    expect run_command("{start} -o {each_name_for("new")}").exit_code == 0
    expect read_file_bytes("new") == recording
    expect run_command("{start} -o /dev/null").exit_code == 0
    expect run_command("{start} -o folder")
      == CommandResult { exit_code: 2, stderr: "trajclean: folder: it's a folder\n" }
  })
}

// ## Failures, and other jobs

test "whatever fails, the output is the old one or the new one" with scenarios {
  with_tool(() => {
    write_overlapping_runs()
    _ = write_recording("out", sample)
    check_all_or_nothing("clean a b -o out --force", reads: ["dump out"])
  })
}

test "whatever fails, a new output is complete or isn't there" with scenarios {
  with_tool(() => {
    (command, input) = each(saving_commands)
    _ = write_recording("run", sample)
    check_all_or_nothing("{command} {input} -o out", reads: ["dump out"])
  })
}

test "two commands at once act as if one ran after the other" with scenarios {
  with_tool(() => {
    write_overlapping_runs()
    other = each("clean a -o out --force", "dump out")
    check_concurrent("clean a b -o out --force", other, reads: ["dump out"])
  })
}

// It pauses one job before each of its file operations in turn, while another saves its output.
test "without --force, no job replaces what another saved while it was writing" with scenarios {
  with_tool(() => {
    (command, input) = each(saving_commands)
    theirs = write_recording("other", run_text(1, [5]))
    ours = write_recording("run", run_text(0, [0]))
    output = each_name_for("out")
    other_command = "clean other -o out {each("", "--force")}"
    names = io.list_names(".")
    var replaced_at = List<Int>()
    for operation in 1..100 {
      io.remove("out")
      (result, meanwhile) = sim.pause_at_file_operation(
        operation,
        1m,
        () => run_command("{command} {input} -o {output}"),
        _ => {
          new_files = io.list_names(".").filter(name => not names.has(name))
          is_written = new_files.any(name => read_file_bytes(name) == ours)
          (is_written, run_command(other_command))
        },
      )

      // Nothing is left over, whichever job succeeds.
      expect io.list_names(".") == (names + ["out"]).sorted()
      some((is_written, other)) = meanwhile else {
        // Only the save's last two operations, which follow its last look, are unguarded.
        expect result.exit_code == 0 and replaced_at.size <= 2
        return
      }

      if other.exit_code != 0 {
        expect other == refused_to_replace("out") and result.exit_code == 0
        expect read_file_bytes("out") == ours
      } else if read_file_bytes("out") != theirs {
        expect is_written and result.exit_code == 0 and read_file_bytes("out") == ours
        replaced_at.push(operation)
      } else if result.exit_code == 0 {
        expect is_written and other_command.contains("--force")
      } else {
        expect result == refused_to_replace(output)
      }
    }

    panic("a job takes fewer operations than that")
  })
}
