// Recordings that are damaged or cut short, and when that stops a command.
import server/scenarios { CommandResult, read_file, run_command, write_file }
import ../main { damage_last_byte, flip_bit, refused, with_tool, write_recording }
import ./runs { first_frame_at, moving_text, run_text, sample, second_frame_at, second_frame_text }

// ## Any command

test "a last frame that's cut short anywhere is left out, with a warning" with scenarios {
  with_tool(() => {
    bytes = write_recording("run", sample)
    for size in second_frame_at + 1..bytes.size {
      write_file("run", bytes[..size])
      expect run_command("dump run") == CommandResult {
        stdout: sample[..second_frame_text],
        stderr: "trajclean: run: warning: its last frame is cut short, and is left out\n",
      }
    }
  })
}

const reading_commands: List<Text> = ["info run", "dump run", "clean run -o out"]

test "damage to any byte is refused, and isn't mistaken for a short file" with scenarios {
  with_tool(() => {
    command = each(reading_commands)
    bytes = write_recording("run", sample)
    for at in 0..bytes.size {
      var damaged = copy bytes
      damaged[at] ^= 0x10
      write_file("run", damaged)
      result = run_command(command)
      expect result.exit_code == 1
      if at >= first_frame_at {
        frame_at = if at < second_frame_at { first_frame_at } else { second_frame_at }
        expect result.stderr.starts_with("trajclean: run: the frame at byte {frame_at}: ")
      }
    }
  })
}

test "a file whose steps don't rise is refused" with scenarios {
  with_tool(() => {
    bytes = write_recording("run", sample)
    write_file("run", concat([bytes, bytes[second_frame_at..]]))
    expect run_command("dump run") == refused(
      "run: the frame at byte {bytes.size}: its step isn't higher than that of the frame before"
    )
  })
}

test "something that isn't a recording is refused" with scenarios {
  with_tool(() => {
    write_file("run", each("", sample))
    expect run_command("dump run") == refused("run: it isn't a MOLTRAJ1 recording")
    expect run_command("dump .").exit_code == 2
  })
}

test "info doesn't pass a recording whose positions are damaged" with scenarios {
  with_tool(() => {
    _ = write_recording("run", sample)
    listing = run_command("info run").stdout
    damage_last_byte("run")
    expect run_command("info run") == CommandResult {
      ..refused("run: the frame at byte {second_frame_at}: its positions are damaged"),
      stdout: listing,
    }
  })
}

// ## Frames that a restart replaces

test "damaged positions stop clean, unless their frame is replaced" with scenarios {
  with_tool(() => {
    _ = write_recording("a", sample)
    damage_last_byte("a")
    write_file("out", "as it was")
    expect run_command("clean a -o out --force")
      == refused("a: the frame at byte {second_frame_at}: its positions are damaged")
    expect read_file("out") == "as it was"

    _ = write_recording("b", sample.replace("restart 2", "restart 3"))
    expect run_command("clean a b -o out --force").exit_code == 0
  })
}

test "a tail of zeros stops clean, unless a restart replaces the frame before it" with scenarios {
  with_tool(() => {
    bytes = write_recording("a", run_text(0, [0, 10, 20]))
    write_file("a", bytes + List.filled(100, u8(0)))
    damaged = refused("a: the frame at byte {bytes.size}: its summary is damaged")
    expect run_command("info a") == damaged
    expect run_command("clean a -o out") == damaged

    // The damage may hide a frame between steps 20 and 30.
    _ = write_recording("b", run_text(1, [30]))
    expect run_command("clean a b -o out") == damaged

    _ = write_recording("b", run_text(1, [20]))
    expect run_command("clean a b -o out").exit_code == 0
    expect run_command("dump out").stdout.count("frame") == 3
  })
}

// ## Frames that are out of range

// Returns where the frame with this number begins, in the recording of `moving_text`.
fn moving_frame_at(restart: Int, steps: [Int], number: Int) -> Int {
  write_recording("start", moving_text(restart, steps[..number])).size
}

// Writes a run of five frames, and damages the one at step 200, this many bytes into it. Returns
// how that frame's refusal begins.
fn write_damaged_run(offset: Int) -> Text {
  steps = [0, 100, 200, 300, 400]
  _ = write_recording("run", moving_text(0, steps))
  at = moving_frame_at(0, steps, 2)
  flip_bit("run", at + offset)
  "run: the frame at byte {at}"
}

test "damaged positions only matter from the first written frame to the last" with scenarios {
  with_tool(() => {
    frame = write_damaged_run(43)
    for options in ["--from 200", "--to 200", "--from 1 --to 399", "--every 300"] {
      expect run_command("clean run -o out {options}")
        == refused("{frame}: its positions are damaged")
    }

    for options in ["--from 201", "--to 199", "--every 500", "--to 299 --every 300"] {
      expect run_command("clean run -o out --force {options}").exit_code == 0
    }
  })
}

test "--to rescues the frames before a damaged summary, if one of them reaches it" with scenarios {
  with_tool(() => {
    frame = write_damaged_run(0)
    expect run_command("clean run -o out --to 100").stdout.lines()[0]
      == "run (restart 0): kept 2 frames, steps 0 to 100"
    expect run_command("clean run -o out --to 99 --force").stdout.lines()[0]
      == "run (restart 0): kept 1 frame, step 0; skipped 1 frame"
    expect run_command("clean run -o other --from 50 --to 60")
      == refused("no frame is chosen: the joined runs have 2 frames, steps 0 to 100")

    // The damage may hide a frame at any step from 101 on.
    expect run_command(
      "clean run -o other {each("--to 101", "--from 0", "--from 300", "--every 999")}"
    ) == refused("{frame}: its summary is damaged")
  })
}

test "a frame past --to only excuses the damage in its own file" with scenarios {
  with_tool(() => {
    frame = write_damaged_run(0)
    _ = write_recording("later", moving_text(1, [500, 600]))
    expect run_command("clean run later -o out {each("--to 500", "--from 500")}")
      == refused("{frame}: its summary is damaged")
    expect run_command("clean run later -o out --to 100").exit_code == 0

    // Nothing says where this restart begins, so it may replace any frame.
    at = moving_frame_at(1, [500, 600], 0)
    flip_bit("later", at)
    expect run_command("clean run later -o other --to 100")
      == refused("later: the frame at byte {at}: its summary is damaged")
  })
}
