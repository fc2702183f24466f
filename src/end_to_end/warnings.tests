// The four warnings that `clean` gives once its output is saved.
import random
import server/scenarios { CommandResult, run_command, start_command }
import ../frame { Frame }
import ../main { damage_last_byte, with_tool, write_recording }
import ../scenes { Scene }
import ../text_form
import ../tidy { Tidier }
import ./runs { run_text, write_salty_runs }
import ./texts { Position, frame_text, header_text }

fn missing_restart_warning(restarts: Str, first_restart: Int) -> Text {
  "trajclean: warning: no file is given for {restarts}, first for restart {first_restart}\n"
}

pub fn around_box_warning(frames: Str, first_step: Int) -> Text {
  "trajclean: warning: touches go around the box in {frames}, first at step {first_step}\n"
}

pub fn drift_warning(frames: Str, first_step: Int) -> Text {
  "trajclean: warning: --drift loses a touch in {frames}, first at step {first_step}\n"
}

pub fn missing_step_warning(steps: Str, first_step: Int) -> Text {
  "trajclean: warning: --every finds no frame at {steps}, first at step {first_step}\n"
}

// The warnings for the steps at which touches went around the box, and at which --drift lost one.
pub fn touch_warnings(around_box: [Int], drifted: [Int]) -> Text {
  var warnings = ""
  if around_box is [first, ..] {
    warnings.add(around_box_warning(around_box.size.with_noun("frame"), first))
  }

  if drifted is [first, ..] {
    warnings.add(drift_warning(drifted.size.with_noun("frame"), first))
  }

  warnings
}

// An antibody stays near x = 100, and an ion moves along y. Each frame gives its step, the
// antigen's x and the ion's y.
fn binding_text(restart: Int, has_water: Bool, frames: [(Int, Int, Int)]) -> Text {
  var atoms: List<Text> = ["antibody N", "antibody CA", "antigen N", "antigen CA", "ion NA"]
  if has_water { atoms.push("SOL OW") }

  var text = header_text(restart, atoms, [(0, 1), (2, 3)])
  for (step, antigen, ion) in frames {
    var positions: List<Position> = [100, 240, antigen, antigen + 140].map(x => [x, 1500, 1500])
    positions.push([100, ion, 1500])
    if has_water { positions.push([1500, 300, 1500]) }
    text.add(frame_text(step, [3000; 3], positions))
  }

  text
}

// The ion touches the antibody at step 200, when the antigen is 1 pm too far from it. The antigen
// touches it across the edge from step 300 on.
fn write_binding_runs() {
  first = [(0, 900, 2400), (100, 1700, 200), (200, 2459, 1100), (300, 2460, 600), (400, 2700, 600)]
  later = List.filled_by(5, i => (450 + 100 * i, 2700, 600))
  _ = write_recording("run0.mtj", binding_text(0, true, first))
  _ = write_recording("run3.mtj", binding_text(3, true, later))
}

// ## Missing restarts

test "clean warns of a forgotten restart, whose abandoned frames it may have kept" with scenarios {
  with_tool(() => {
    _ = write_recording("a", run_text(0, [0, 100, 200, 300]))
    _ = write_recording("b", run_text(1, [200, 300, 400]))
    _ = write_recording("c", run_text(2, [500]))
    expect run_command("clean a b c -o all").stderr == ""
    expect run_command("clean a c -o out") == CommandResult {
      stdout: """
        a (restart 0): kept 4 frames, steps 0 to 300
        c (restart 2): kept 1 frame, step 500
        kept 1 molecule (1 atom, 0 bonds); removed 0 of water

        """,
      stderr: missing_restart_warning("1 restart", 1),
    }
  })
}

test "clean counts the restarts that have no file" with scenarios {
  with_tool(() => {
    write_binding_runs()
    expect run_command("clean run3.mtj run0.mtj -o joined.mtj") == CommandResult {
      stdout: """
        run0.mtj (restart 0): kept 5 frames, steps 0 to 400
        run3.mtj (restart 3): kept 5 frames, steps 450 to 850
        kept 3 molecules (5 atoms, 2 bonds); removed 1 of water

        """,
      stderr: missing_restart_warning("2 restarts", 1),
    }
  })
}

test "clean warns of exactly the restarts that have no file, whichever frames it writes" (seed: u64)
    with scenarios {
  var rng = random.new(seed)
  lowest = [0, rng.below(1000), Int(u32.max_value()) - 5][rng.below(3)]
  numbers = List.filled_by(6, i => lowest + i)
  with_frames = numbers[rng.below(6)]
  var given = numbers.filter(number => number == with_frames or rng.chance(0.5))
  rng.shuffle(edit given)
  missing = numbers.filter(number => {
    not given.has(number) and given.any(low => low < number) and given.any(high => high > number)
  })

  options = ["--from 15", "--to 25", "--every 10", "--drift"].filter(_ => rng.chance(0.3)).join(" ")
  with_tool(() => {
    for restart in given {
      start = if restart == with_frames { 0 } else { rng.below(4) }
      text = run_text(0, [0, 10, 20][start..]).replace("restart 0", "restart {restart}")
      _ = write_recording("run{restart}", text)
    }

    result = run_command("clean {given.map(restart => "run{restart}").join(" ")} -o out {options}")
    expect result.exit_code == 0
    expect result.stderr == match missing {
      [] => ""
      [first, ..] => missing_restart_warning(missing.size.with_noun("restart"), first)
    }
  })
}

test "the most restarts that can be missing are counted at once" with scenarios {
  with_tool(() => {
    for restart in [0, 1, 4_294_967_295] {
      _ = write_recording("run{restart}", run_text(restart, []))
    }

    expect run_command("clean run0 run1 run4294967295 -o out").stderr
      == missing_restart_warning("4,294,967,293 restarts", 2)
  })
}

// ## Touches that go around the box

test "clean says how often touches went around the box" with scenarios {
  with_tool(() => {
    write_salty_runs()
    (arguments, warning) = each(
      ("run0.mtj run1.mtj", around_box_warning("3 frames", 100)),
      ("run0.mtj", around_box_warning("2 frames", 100)),
      ("run1.mtj", around_box_warning("1 frame", 300)),
      ("run0.mtj run1.mtj -s antibody -s antigen", around_box_warning("1 frame", 300)),
      ("run1.mtj --drift", around_box_warning("1 frame", 300)),
      ("run0.mtj run1.mtj --drift", drift_warning("1 frame", 300)),
      ("run0.mtj run1.mtj --from 200", around_box_warning("2 frames", 200)),
      ("run0.mtj run1.mtj --from 100 --drift", touch_warnings([100], [300])),
      ("run0.mtj run1.mtj --to 99", ""),
      ("run0.mtj run1.mtj --every 200", around_box_warning("1 frame", 200)),
      ("run0.mtj --every 300", ""),
    )
    result = run_command("clean {arguments} -o clean.mtj --water PW")
    expect result.exit_code == 0 and result.stderr == warning
  })
}

// Whether it should warn is judged just from the frames that are written.
test "clean warns of exactly the frames in which it gave up a touch" (seed: u64, drifts: Bool)
    with scenarios {
  var rng = random.new(seed)
  scene = Scene.draw(edit rng)
  var tidier = Tidier.new(scene.topology, if drifts { :drift } else { :together })
  var texts = [0, 1].map(restart => text_form.header_text(u32(restart), scene.topology))
  var written = copy texts[1], around_box = List<Int>(), drifted = List<Int>()
  restart_step = rng.below(4)
  for step in 0..4 {
    // The first run goes on to the end, but the second replaces it from `restart_step`.
    frames = texts.map(_ => Frame { ..scene.draw_frame(edit rng), step })
    texts[0].add(text_form.frame_text(frames[0]))
    if step >= restart_step { texts[1].add(text_form.frame_text(frames[1])) }

    frame = tidier.tidy(frames[if step < restart_step { 0 } else { 1 }]).frame
    written.add(text_form.frame_text(frame))
    is_apart = scene.near_pairs(frame).any(pair => pair.boxes != [0, 0, 0])
    if is_apart and (step == 0 or not drifts) { around_box.push(step) }
    if drifts and step > 0 and scene.loses_bonded_touch(frame) { drifted.push(step) }
  }

  with_tool(() => {
    for restart, text in texts { _ = write_recording("run{restart}", text) }
    result = run_command("clean run0 run1 -o out {if drifts { "--drift" } else { "" }}")
    expect run_command("dump out").stdout == written
    expect result.exit_code == 0
    expect result.stderr == touch_warnings(around_box, drifted)
  })
}

// ## Touches that --drift loses

test "--drift keeps its paths, and warns that they hide a binding, but not an ion's touch"
    with scenarios {
  with_tool(() => {
    write_binding_runs()
    expect run_command("clean run0.mtj -o drift.mtj --drift") == CommandResult {
      stdout: """
        run0.mtj (restart 0): kept 5 frames, steps 0 to 400
        kept 3 molecules (5 atoms, 2 bonds); removed 1 of water

        """,
      stderr: drift_warning("2 frames", 300),
    }

    paths = [
      (0, 900, 2400),
      (100, 1700, 3200),
      (200, 2459, 4100),
      (300, 2460, 3600),
      (400, 2700, 3600),
    ]
    expect run_command("dump drift.mtj") == CommandResult { stdout: binding_text(0, false, paths) }
  })
}

test "a molecule that --omit leaves one atom of doesn't count for --drift's warning"
    with scenarios {
  with_tool(() => {
    text = binding_text(0, false, [(0, 900, 600), (1, 1700, 600), (2, 2700, 600)])
    _ = write_recording("run", text.replace("antigen N", "antigen H"))
    (options, warning) = each(("", drift_warning("1 frame", 2)), ("--omit H", ""))
    result = run_command("clean run -o out --drift {options}")
    expect result.exit_code == 0 and result.stderr == warning
  })
}

// ## Steps that --every asks for in vain

test "--every 1 is quick, however far apart the steps are" with scenarios {
  with_tool(() => {
    _ = write_recording("run", run_text(0, [1000, 1001, 1_000_000_000_000_001_001]))
    result = run_command("clean run -o out --every 1")
    expect result.exit_code == 0
    expect result.stderr == missing_step_warning("999,999,999,999,999,999 steps", 1002)
  })
}

test "--every warns when a restart is out of phase, and the rest of the run is lost"
    with scenarios {
  with_tool(() => {
    _ = write_recording("a", run_text(0, [0, 100, 200, 300, 400]))
    _ = write_recording("b", run_text(1, List.filled_by(996, i => 450 + 100 * i)))
    result = run_command("clean a b -o out --every 200")
    expect result.exit_code == 0 and result.stderr == missing_step_warning("497 steps", 600)
    expect run_command("dump out").stdout.count("frame") == 3
  })
}

test "--every counts no step beyond the last frame in range" with scenarios {
  with_tool(() => {
    write_binding_runs()
    (to, steps) = each((5000, "2 steps"), (800, "1 step"))
    expect run_command("clean run0.mtj run3.mtj -o out --every 200 --to {to}") == CommandResult {
      stdout: """
        run0.mtj (restart 0): kept 3 frames, steps 0 to 400; skipped 2 frames
        run3.mtj (restart 3): kept no frames; skipped 5 frames
        kept 3 molecules (5 atoms, 2 bonds); removed 1 of water

        """,
      stderr: missing_restart_warning("2 restarts", 1) + missing_step_warning(steps, 600),
    }
  })
}

// ## When they come

// The box is so tight that the antigen touches the antibody on both sides.
fn write_runs_for_every_warning() {
  for (name, restart) in [("a", 0), ("c", 2)] {
    text = binding_text(restart, false, [(10 * restart, 600, 600)])
    _ = write_recording(name, text.replace("box 3000", "box 1000"))
  }
}

test "the four warnings come in order, and before the report" with scenarios {
  with_tool(() => {
    write_runs_for_every_warning()
    process = start_command("clean a c -o out --drift --every 10")
    process.close_output()
    expect process.wait_for_exit(1m) == 141
    expect process.stderr()
      == missing_restart_warning("1 restart", 1)
        + touch_warnings([0], [20])
        + missing_step_warning("1 step", 10)
  })
}

test "the warning about --every follows the one about touches, and precedes the report"
    with scenarios {
  with_tool(() => {
    write_salty_runs()
    process = start_command("clean run0.mtj run1.mtj -o clean.mtj --every 150")
    process.close_output()
    expect process.wait_for_exit(1m) == 141
    expect process.stderr()
      == around_box_warning("1 frame", 300) + missing_step_warning("1 step", 150)
  })
}

test "clean still warns if nobody reads its report" with scenarios {
  with_tool(() => {
    write_salty_runs()
    process = start_command("clean run1.mtj -o clean.mtj")
    process.close_output()
    expect process.wait_for_exit(1m) == 141
    expect process.stderr() == around_box_warning("1 frame", 300)
  })
}

test "none of the four warnings comes unless the output is saved" with scenarios {
  with_tool(() => {
    write_runs_for_every_warning()
    expect run_command("clean a c -o nowhere/out --drift --every 10")
      == CommandResult { exit_code: 2, stderr: "trajclean: nowhere/out: no such file or folder\n" }
  })
}

test "clean doesn't warn of an output that it never saved" with scenarios {
  with_tool(() => {
    write_salty_runs()
    damage_last_byte("run1.mtj")
    result = run_command("clean run0.mtj run1.mtj -o clean.mtj")
    expect result.exit_code == 1 and not result.stderr.contains("warning")
  })
}
