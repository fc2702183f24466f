// Which frames `--from`, `--to` and `--every` choose.
import random
import server/scenarios { CommandResult, read_file_bytes, run_command }
import ../frame { Frame }
import ../gathering
import ../main { refused, with_tool, write_recording }
import ../scenes { Scene }
import ../text_form
import ../tidy { Tidier }
import ./runs { moving_header, ring, run_text, write_moving_runs, write_overlapping_runs }
import ./warnings { missing_step_warning, touch_warnings }

test "clean writes just a range, and the paths start at its first frame" with scenarios {
  with_tool(() => {
    write_moving_runs()
    range = each("--from 300 --to 400", "--from 201 --to 599")
    expect run_command("clean run0.mtj run1.mtj -o out {range}") == CommandResult {
      stdout: """
        run0.mtj (restart 0): kept 1 frame, step 300; skipped 3 frames; a later restart replaced 6 frames, steps 400 to 900
        run1.mtj (restart 1): kept 1 frame, step 400; skipped 3 frames
        kept 3 molecules (5 atoms, 2 bonds); removed 1 of water

        """,
    }

    expect run_command("dump out").stdout == moving_header + """
      frame 300 box 4000 4000 4000
      1800 2000 2000
      2200 2000 2000
      2600 2000 2000
      2600 2400 2000
      2200 2600 3000
      frame 400 box 4000 4000 4000
      2700 2000 2100
      3100 2000 2100
      3500 2000 2100
      3500 2400 2100
      3100 1800 3100

      """
  })
}

test "clean thins a range, and follows the paths through the frames that it leaves out"
    with scenarios {
  with_tool(() => {
    write_moving_runs()
    result = run_command("clean run0.mtj run1.mtj -o thin.mtj --from 50 --to 750 --every 200")
    expect result.exit_code == 0 and result.stderr == missing_step_warning("1 step", 500)
    expect result.stdout == """
      run0.mtj (restart 0): kept 2 frames, steps 100 to 300; skipped 2 frames; a later restart replaced 6 frames, steps 400 to 900
      run1.mtj (restart 1): kept 1 frame, step 700; skipped 3 frames
      kept 3 molecules (5 atoms, 2 bonds); removed 1 of water

      """
    expect run_command("dump thin.mtj").stdout == moving_header + """
      frame 100 box 4000 4000 4000
      0 2000 2000
      400 2000 2000
      800 2000 2000
      800 2400 2000
      400 200 3000
      frame 300 box 4000 4000 4000
      1800 2000 2000
      2200 2000 2000
      2600 2000 2000
      2600 2400 2000
      2200 2600 3000
      frame 700 box 4000 4000 4000
      5400 2000 2100
      5800 2000 2100
      6200 2000 2100
      6200 2400 2100
      5800 3400 3100

      """
  })
}

test "with --drift, every path is followed through the frames that are left out" with scenarios {
  with_tool(() => {
    write_moving_runs()
    options = "--from 200 --to 600 --every 400 --drift"
    expect run_command("clean run0.mtj run1.mtj -o drift.mtj {options}") == CommandResult {
      stdout: """
        run0.mtj (restart 0): kept 1 frame, step 200; skipped 3 frames; a later restart replaced 6 frames, steps 400 to 900
        run1.mtj (restart 1): kept 1 frame, step 600; skipped 3 frames
        kept 3 molecules (5 atoms, 2 bonds); removed 1 of water

        """,
    }

    expect run_command("dump drift.mtj").stdout == moving_header + """
      frame 200 box 4000 4000 4000
      900 2000 2000
      1300 2000 2000
      1700 2000 2000
      1700 2400 2000
      1300 3400 3000
      frame 600 box 4000 4000 4000
      4500 2000 2100
      4900 2000 2100
      5300 2000 2100
      5300 2400 2100
      4900 200 3100

      """
  })
}

test "a restart that's out of range still replaces frames, and gives its number" with scenarios {
  with_tool(() => {
    write_overlapping_runs()
    expect run_command("clean a b c -o out --to 10").stdout == """
      a (restart 0): kept 2 frames, steps 0 to 10; a later restart replaced 2 frames, steps 20 to 30
      b (restart 1): kept no frames; skipped 2 frames
      c (restart 2): kept no frames
      kept 1 molecule (1 atom, 0 bonds); removed 0 of water

      """
    expect run_command("dump out").stdout.starts_with("restart 2\n")
    expect run_command("clean a b c -o other --from 25 --to 35")
      == refused("no frame is chosen: the joined runs have 4 frames, steps 0 to 40")
  })
}

test "a broken molecule only matters from the first written frame to the last" with scenarios {
  with_tool(() => {
    good = [0, 10].map(step => "frame {step} box 100 200 300\n" + "0 0 0\n".repeat(4))
    broken = "frame 5 box 100 200 300\n0 0 0\n0 0 0\n0 0 100\n0 0 200\n"
    _ = write_recording("run", ring.replace("frame 5 box 100 200 300\n", good.join(broken)))
    mode = each("", "--drift")
    expect run_command("clean run -o out {mode} --every 10") == refused(
      "run: step 5: the molecule with atoms 2 and 3 can't be made whole, since its bonds go right around the box"
    )
    for options in ["--from 6", "--to 4", "--every 11"] {
      expect run_command("clean run -o out --force {mode} {options}").exit_code == 0
    }
  })
}

// ## Refusals

test "a range with no frame is refused, and nothing is written" with scenarios {
  with_tool(() => {
    write_moving_runs()
    range = each("--from 900", "--from 9223372036854775807", "--from 500 --to 500")
    expect run_command("clean run0.mtj run1.mtj -o out {range}")
      == refused("no frame is chosen: the joined runs have 8 frames, steps 0 to 800")
    expect read_file_bytes("out") is none
  })
}

test "runs with no frames are only refused if some frames were asked for" with scenarios {
  with_tool(() => {
    _ = write_recording("run", run_text(0, []))
    expect run_command(
      "clean run -o out {each("--from 0", "--to 9223372036854775807", "--every 1")}"
    ) == refused("no frame is chosen: the joined runs have no frames")
    expect run_command("clean run -o out").exit_code == 0
  })
}

test "a step that's malformed or too large is a wrong command line" with scenarios {
  with_tool(() => {
    write_moving_runs()
    option = each("--from", "--to", "--every")
    for value in ["-1", "x", "''", "1.5", "1e3", "1,000", "1_000", "0x10", "9223372036854775808"] {
      result = run_command("clean run0.mtj -o out {option} {value}")
      expect result.exit_code == 2 and result.stdout == "" and result.stderr.contains(option)
    }

    expect read_file_bytes("out") is none
  })
}

test "a range that runs backward, or --every 0, is a wrong command line" with scenarios {
  with_tool(() => {
    write_moving_runs()
    (options, message) = each(
      ("--from 600 --to 200", "--from is above --to"),
      ("--from 201 --to 200", "--from is above --to"),
      ("--every 0", "--every must be at least 1"),
    )
    result = run_command("clean run0.mtj run1.mtj -o out {options}")
    expect result.exit_code == 2 and result.stdout == "" and result.stderr.contains(message)
    expect read_file_bytes("out") is none
  })
}

// ## A slow model

// Goes through the steps one by one, as README.md describes the options. Returns the steps that
// are written, and those that `--every` asks for in vain, up to the last frame in range.
fn walk_steps(joined: [Int], from: Int?, to: Int?, stride: Int?) -> (List<Int>, List<Int>) {
  var step = from else 0, written = List<Int>(), missing = List<Int>()
  end = to else 99
  while step <= end and not joined.has(step) { step += 1 }
  while step <= end {
    if joined.has(step) { written.push(step) } else { missing.push(step) }
    step += stride else 1
  }

  (written, missing.filter(its => stride is not none and joined.any(later => its < later <= end)))
}

fn frames_text(steps: [Int]) -> Text {
  match steps {
    [] => "no frames"
    [only] => "1 frame, step {only}"
    [first, .., last] => "{steps.size} frames, steps {first} to {last}"
  }
}

// A run's line in the report.
fn report_line(restart: Int, own: [Int], surviving: [Int], written: [Int]) -> Text {
  kept = surviving.filter(step => written.has(step))
  skipped = surviving.filter(step => not written.has(step))
  replaced = own.filter(step => not surviving.has(step))
  var line = "run{restart} (restart {restart}): kept {frames_text(kept)}"
  if not skipped.is_empty() { line.add("; skipped {skipped.size.with_noun("frame")}") }
  if not replaced.is_empty() {
    line.add("; a later restart replaced {frames_text(replaced)}")
  }

  line
}

// The model thins nothing: it tidies every frame from the first that's written, and then picks.
test "any stretch of any runs is written as a simple model says" (seed: u64, mode: gathering.Mode)
    with scenarios {
  var rng = random.new(seed)
  scene = Scene.draw(edit rng)
  var texts = List<Text>(), own_steps = List<List<Int>>(), history = List<(Int, Frame)>()
  for restart in 0..3 {
    var text = text_form.header_text(u32(restart), scene.topology), steps = List<Int>()
    var step = rng.below(4 + 8 * restart)
    for _ in 0..rng.below(8) {
      frame = Frame { ..scene.draw_frame(edit rng), step }
      text.add(text_form.frame_text(frame))
      history.retain(earlier => earlier.1.step < step)
      history.push((restart, frame))
      steps.push(step)
      step += rng.between(1, 2)
    }

    texts.push(text)
    own_steps.push(steps)
  }

  from: Int? = if rng.chance(0.5) { rng.below(15) } else { none }
  to: Int? = if rng.chance(0.5) { (from else 0) + rng.below(20) } else { none }
  stride: Int? = if rng.chance(0.7) or (from is none and to is none) {
    rng.between(1, 5)
  } else {
    none
  }

  var command = "clean run0 run1 run2 -o out"
  for (option, value) in [("--from", from), ("--to", to), ("--every", stride)] {
    if value is some(number) { command.add(" {option} {number}") }
  }

  if mode == :drift { command.add(" --drift") }
  joined = history.map(((_, frame)) => Int(frame.step))
  (written, missing) = walk_steps(joined, from, to, stride)

  var tidier = Tidier.new(scene.topology, mode)
  var dumped = text_form.header_text(2, scene.topology)
  var around_box = List<Int>(), drifted = List<Int>()
  for (_, frame) in history {
    if not written.any(step => step <= frame.step) { continue }
    tidied = tidier.tidy(frame)
    if not written.has(frame.step) { continue }
    dumped.add(text_form.frame_text(tidied.frame))
    if tidied.loss == :around_box { around_box.push(frame.step) }
    if mode == :drift and frame.step > written[0] and scene.loses_bonded_touch(tidied.frame) {
      drifted.push(frame.step)
    }
  }

  var warnings = touch_warnings(around_box, drifted)
  if missing is [first, ..] {
    warnings.add(missing_step_warning(missing.size.with_noun("step"), first))
  }

  with_tool(() => {
    for restart, text in texts { _ = write_recording("run{restart}", text) }
    result = run_command(command)
    if written.is_empty() {
      expect result == refused("no frame is chosen: the joined runs have {frames_text(joined)}")
      expect read_file_bytes("out") is none
      return
    }

    expect result.exit_code == 0 and result.stderr == warnings
    expect run_command("dump out") == CommandResult { stdout: dumped }
    for restart, own in own_steps {
      surviving = history.filter(((its, _)) => its == restart).map(((_, frame)) => Int(frame.step))
      expect result.stdout.lines()[restart] == report_line(restart, own, surviving, written)
    }
  })
}
