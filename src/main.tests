// These tests, and those in end_to_end/, run the real main on a simulated machine.
import server/scenarios { CommandResult, read_file_bytes, run_command, start_command, write_file }
import ./end_to_end/runs { sample }

pub fn with_tool(scene: fn()) { scenarios.run(main, autostart: false, scene) }

pub fn refused(message: Str) -> CommandResult {
  CommandResult { exit_code: 1, stderr: "trajclean: {message}\n" }
}

// Packs the text into a file with this name, and returns the file's bytes.
pub fn write_recording(name: Str, text: Str) -> List<u8> {
  write_file("recording.txt", text)
  expect run_command("pack recording.txt -o {name} --force") == CommandResult {}
  read_file_bytes(name) else panic("pack succeeded")
}

// Changes one bit of the byte at this offset.
pub fn flip_bit(name: Str, at: Int) {
  var bytes = read_file_bytes(name) else panic("it was just packed")
  bytes[at] ^= 1
  write_file(name, bytes)
}

// The byte that it changes is one of the last frame's positions.
pub fn damage_last_byte(name: Str) {
  bytes = read_file_bytes(name) else panic("it was just packed")
  flip_bit(name, bytes.size - 1)
}

test "a missing file or a wrong command line exits with 2" with scenarios {
  with_tool(() => {
    expect run_command("pack x -o run")
      == CommandResult { exit_code: 2, stderr: "trajclean: x: no such file or folder\n" }
    expect run_command("pack x").exit_code == 2
    expect run_command("--help").stdout.contains("usage")
  })
}

test "a folder that's given in place of a file is called a folder" with scenarios {
  with_tool(() => {
    write_file("runs/notes.txt", "")
    expect run_command(each("info runs", "dump runs", "clean runs -o out", "pack runs -o out"))
      == CommandResult { exit_code: 2, stderr: "trajclean: runs: it's a folder\n" }
  })
}

test "a reader that goes away ends the tool with 141" with scenarios {
  with_tool(() => {
    _ = write_recording("run", sample)
    process = start_command("dump run")
    process.close_output()
    expect process.wait_for_exit(1m) == 141
  })
}
