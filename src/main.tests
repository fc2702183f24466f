// These tests run the real main on a simulated machine.
import server/scenarios { CommandResult, read_file, read_file_bytes, run_command, write_file }

fn with_tool(scene: fn()) { scenarios.run(main, autostart: false, scene) }

fn refused(message: Str) -> CommandResult {
  CommandResult { exit_code: 1, stderr: "trajclean: {message}\n" }
}

const sample = """
  restart 2
  atom ab N
  atom ab CA
  atom SOL O
  bond 0 1
  frame 0 box 100 200 300
  1 2 3
  -4 5 6
  7 8 900
  frame 50 box 101 201 301
  2 3 4
  5 6 7
  8 9 10

  """

test "pack writes a recording" with scenarios {
  with_tool(() => {
    write_file("in.txt", sample)
    expect run_command("pack in.txt -o run") == CommandResult {}
    expect read_file_bytes("run") is some(bytes) and bytes.starts_with("MOLTRAJ1")
  })
}

test "pack says where a mistake is, and writes nothing" with scenarios {
  with_tool(() => {
    write_file("in.txt", sample + "frame 50 box 1 1 1\n")
    expect run_command("pack in.txt -o run")
      == refused("in.txt: line 14: a frame's step has to be higher than that of the frame before")
    write_file("in.txt", sample + "frame 51 box 1 1 1\n")
    expect run_command("pack in.txt -o run")
      == refused("in.txt: the last frame doesn't have a position for every atom")
    expect read_file_bytes("run") is none
  })
}

test "pack doesn't overwrite its input" with scenarios {
  with_tool(() => {
    write_file("in.txt", sample)
    expect run_command("pack in.txt -o ./in.txt")
      == refused("in.txt: it's an input, so it can't be the output")
    expect read_file("in.txt") == sample
  })
}

test "a missing file or a wrong command line exits with 2" with scenarios {
  with_tool(() => {
    expect run_command("pack x -o run")
      == CommandResult { exit_code: 2, stderr: "trajclean: x: no such file or folder\n" }
    expect run_command("pack x").exit_code == 2
    expect run_command("--help").stdout.contains("usage")
  })
}
