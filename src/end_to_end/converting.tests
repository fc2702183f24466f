// `pack`, `dump` and `info`, which convert a recording from and to text, and describe it.
import io
import server/scenarios { CommandResult, read_file_bytes, run_command, write_file }
import ../main { refused, with_tool, write_recording }
import ./runs { magnesium, sample }

test "pack writes a recording, and dump prints it" with scenarios {
  with_tool(() => {
    expect write_recording("run", sample).starts_with("MOLTRAJ1")
    expect run_command("dump run") == CommandResult { stdout: sample }
  })
}

test "pack reads a text from Windows" with scenarios {
  with_tool(() => {
    expect write_recording("windows", "\u{feff}" + sample.replace("\n", "\r\n"))
      == write_recording("unix", sample)
  })
}

test "pack says where a mistake is, and writes nothing" with scenarios {
  with_tool(() => {
    write_file("in.txt", sample + "frame 50 box 1 1 1\n")
    expect run_command("pack in.txt -o run")
      == refused("in.txt: line 14: a frame's step has to be higher than that of the frame before")
    write_file("in.txt", sample + "frame 51 box 1 1 1\n")
    expect run_command("pack in.txt -o run")
      == refused("in.txt: the last frame doesn't have a position for every atom")
    expect read_file_bytes("run") is none
  })
}

fn refused_as_cut(name: Str) -> CommandResult {
  refused("{name}: the last line has no newline, so the text may be cut short")
}

test "pack refuses a text that's cut inside its last number" with scenarios {
  with_tool(() => {
    write_file("cut.txt", "restart 0\natom antibody CA\nframe 0 box 3000 3000 3000\n550 1400 15")
    expect run_command("pack cut.txt -o cut.mtj") == refused_as_cut("cut.txt")
    expect read_file_bytes("cut.mtj") is none
  })
}

test "wherever a text is cut, pack stores only whole lines of it, or nothing" with scenarios {
  with_tool(() => {
    text = sample.replace("restart 2", "restart 20").replace("\n", each("\n", "\r\n"))
    for size in 0..=text.size {
      write_file("cut.txt", text[..size])
      result = run_command("pack cut.txt -o out")
      if result.exit_code == 0 {
        stored = run_command("dump out").stdout.lines()
        expect stored == text.lines()[..stored.size] and stored.size == text[..size].count("\n")
        io.remove("out")
      } else {
        expect result.exit_code == 1 and size < text.size and read_file_bytes("out") is none
      }
    }
  })
}

test "even a comment or a blank line needs its newline, and other problems come first"
    with scenarios {
  with_tool(() => {
    write_file("in.txt", sample + each("# the end", " ", "\r"))
    expect run_command("pack in.txt -o run") == refused_as_cut("in.txt")
    write_file("in.txt", sample + "frame 51 box 1 1 1")
    expect run_command("pack in.txt -o run")
      == refused("in.txt: the last frame doesn't have a position for every atom")
  })
}

test "info lists the groups that can be selected" with scenarios {
  with_tool(() => {
    _ = write_recording("run", sample)
    expect run_command("info run").stdout == """
      restart 2
      2 frames, steps 0 to 50
      3 atoms, 1 bond
        ab: 2 atoms
        SOL: 1 atom

      """
  })
}

test "info lists the groups in the order of their first atoms" with scenarios {
  with_tool(() => {
    _ = write_recording("run0.mtj", magnesium)
    expect run_command("info run0.mtj") == CommandResult {
      stdout: """
        restart 0
        3 frames, steps 0 to 200
        6 atoms, 3 bonds
          heavy: 3 atoms
          ion: 1 atom
          SOL: 2 atoms

        """,
    }
  })
}
