// Where `clean` writes the molecules.
import server/scenarios { CommandResult, read_file_bytes, run_command }
import ../main { refused, with_tool, write_recording }
import ./runs { ring, salty_text, write_salty_runs }
import ./texts { frame_text, header_text }
import ./warnings { around_box_warning, drift_warning }

// ## Whole molecules

test "clean makes a molecule whole on every axis" with scenarios {
  with_tool(() => {
    _ = write_recording("run", ring + "0 0 0\n90 10 295\n95 199 1\n2 20 280\n")
    expect run_command("clean run -o out").exit_code == 0
    expect run_command("dump out").stdout.ends_with("300\n90 10 295\n95 -1 301\n102 20 280\n")
  })
}

test "a molecule that can't be made whole is refused" with scenarios {
  with_tool(() => {
    _ = write_recording("run", ring + "0 0 0\n0 0 0\n0 0 100\n0 0 200\n")
    expect run_command("clean run -o out") == refused(
      "run: step 5: the molecule with atoms 2 and 3 can't be made whole, since its bonds go right around the box"
    )
    expect read_file_bytes("out") is none
  })
}

test "a molecule that would have to leave 32 bits is refused" with scenarios {
  with_tool(() => {
    frames = [2_100_000_000, 500_000_000].map(
      x => "frame {2_100_000_000 - x} box 2147483647 9 9\n{x} 0 0\n"
    )
    _ = write_recording("run", "restart 0\natom ab N\n" + frames.join(""))
    expect run_command("clean run -o out") == refused(
      "run: step 1600000000: an atom would move to a coordinate that doesn't fit in 32 bits"
    )
    expect read_file_bytes("out") is none
  })
}

test "a molecule on the edge of the longest box isn't refused" with scenarios {
  with_tool(() => {
    start = "restart 0\natom ab N\natom ab C\nbond 0 1\nframe 0 box 2147483647 9 9\n"
    _ = write_recording("run", start + "2147483600 0 0\n103 0 0\n")
    expect run_command("clean run -o out").stderr == ""
    expect run_command("dump out").stdout == start + "-47 0 0\n103 0 0\n"
  })
}

// ## Molecules that stay together

// An antibody of two atoms and an antigen of one, with a frame for each step and three x values.
fn complex_text(restart: Int, frames: [(Int, Int, Int, Int)]) -> Text {
  var text = header_text(restart, ["ab N", "ab C", "antigen C"], [(0, 1)])
  for (step, n, c, antigen) in frames {
    text.add(frame_text(step, [100; 3], [[n, 0, 0], [c, 0, 0], [antigen, 0, 0]]))
  }

  text
}

test "a complex is kept together across the edge, and across a restart" with scenarios {
  with_tool(() => {
    _ = write_recording("a", complex_text(0, [(0, 80, 90, 5), (1, 95, 5, 20), (2, 60, 70, 85)]))
    _ = write_recording("b", complex_text(1, [(2, 30, 40, 55)]))
    expect run_command("clean a b -o out").exit_code == 0
    expect run_command("dump out").stdout
      == complex_text(1, [(0, 80, 90, 105), (1, 95, 105, 120), (2, 130, 140, 155)])
  })
}

test "a molecule that leaves is brought back, unless it may drift" with scenarios {
  with_tool(() => {
    _ = write_recording("a", complex_text(0, [(0, 40, 50, 70), (1, 40, 50, 10)]))
    expect run_command("clean a -o out").exit_code == 0
    expect run_command("dump out").stdout == complex_text(0, [(0, 40, 50, 70), (1, 40, 50, 10)])
    expect run_command("clean a -o out --drift --force").exit_code == 0
    expect run_command("dump out").stdout == complex_text(0, [(0, 40, 50, 70), (1, 40, 50, 110)])
  })
}

// ## Molecules that touch

const bound_header = """
  restart 0
  atom antibody CA
  atom antibody CA
  atom antibody CA
  atom antibody CA
  atom antigen CA
  atom antigen CA
  bond 0 1
  bond 1 2
  bond 2 3
  bond 4 5

  """

// The antigen is bound to the antibody's last atom. At step 200 it's exactly 500 pm away, at step
// 300 it's just too far to touch, and at step 400 it touches two images of the antibody.
const bound_frames = """
  frame 0 box 4000 4000 4000
  500 500 2000
  1500 1000 2000
  2500 1500 2000
  3500 2000 2000
  3900 2200 2000
  500 2500 2000
  frame 100 box 4000 4000 4000
  1400 2200 2000
  2400 2700 2000
  3400 3200 2000
  400 3700 2000
  800 3900 2000
  1400 200 2000
  frame 200 box 4000 4000 4000
  2300 2200 2000
  3300 2700 2000
  300 3200 2000
  1300 3700 2000
  1600 100 2000
  2300 200 2000
  frame 300 box 4000 4000 4000
  3200 2200 2000
  200 2700 2000
  1200 3200 2000
  2200 3700 2000
  2500 100 2001
  3200 200 2000
  frame 400 box 4000 4000 4000
  3200 3700 2000
  200 3700 2000
  1200 3700 2000
  2200 3700 2000
  2650 3700 2000
  2800 3700 2000

  """

// `--drift` only changes the x of the antigen's two atoms, at steps 300 and 400.
fn expect_bound_cleaned(options: Str, stderr: Str, at_300: [Int; 2], at_400: [Int; 2]) {
  _ = write_recording("bound.mtj", bound_header + bound_frames)
  expect run_command("clean bound.mtj {options}") == CommandResult {
    stdout: """
      bound.mtj (restart 0): kept 5 frames, steps 0 to 400
      kept 2 molecules (6 atoms, 4 bonds); removed 0 of water

      """,
    stderr,
  }

  frames = """
    frame 0 box 4000 4000 4000
    500 500 2000
    1500 1000 2000
    2500 1500 2000
    3500 2000 2000
    3900 2200 2000
    4500 2500 2000
    frame 100 box 4000 4000 4000
    1400 2200 2000
    2400 2700 2000
    3400 3200 2000
    4400 3700 2000
    4800 3900 2000
    5400 4200 2000
    frame 200 box 4000 4000 4000
    2300 2200 2000
    3300 2700 2000
    4300 3200 2000
    5300 3700 2000
    5600 4100 2000
    6300 4200 2000
    frame 300 box 4000 4000 4000
    3200 2200 2000
    4200 2700 2000
    5200 3200 2000
    6200 3700 2000
    {at_300[0]} 4100 2001
    {at_300[1]} 4200 2000
    frame 400 box 4000 4000 4000
    3200 3700 2000
    4200 3700 2000
    5200 3700 2000
    6200 3700 2000
    {at_400[0]} 3700 2000
    {at_400[1]} 3700 2000

    """
  expect run_command("dump out") == CommandResult { stdout: bound_header + frames }
}

test "a bound antigen is written where it's bound" with scenarios {
  with_tool(() => {
    warning = around_box_warning("1 frame", 400)
    expect_bound_cleaned("-o out", warning, at_300: [2500, 3200], at_400: [2650, 2800])
  })
}

test "a bound antigen that may drift starts where it's bound" with scenarios {
  with_tool(() => {
    warning = drift_warning("1 frame", 400)
    expect_bound_cleaned("-o out --drift", warning, at_300: [6500, 7200], at_400: [6650, 6800])
  })
}

// The antigen touches both Fabs. Only the water, which is removed, would join them around the box.
const bridge = """
  restart 0
  atom fab1 CA
  atom fab1 CA
  atom fab1 CA
  atom fab2 CA
  atom fab2 CA
  atom fab2 CA
  atom antigen CA
  atom NA NA
  atom SOL OW
  atom SOL HW1
  atom SOL HW2
  bond 0 1
  bond 1 2
  bond 3 4
  bond 4 5
  bond 8 9
  bond 8 10
  frame 0 box 5000 4000 3000
  500 500 1500
  1500 1000 1500
  2500 1500 1500
  3300 1900 1500
  4600 2400 1500
  900 2900 1500
  2850 1700 1500
  4000 300 200
  700 3700 1500
  800 3300 1500
  600 100 1500

  """

test "two Fabs are written on their antigen, and a free ion is gathered" with scenarios {
  with_tool(() => {
    _ = write_recording("bridge.mtj", bridge)
    expect run_command("clean bridge.mtj -o out") == CommandResult {
      stdout: """
        bridge.mtj (restart 0): kept 1 frame, step 0
        kept 4 molecules (8 atoms, 4 bonds); removed 1 of water

        """,
    }

    expect run_command("dump out") == CommandResult {
      stdout: """
        restart 0
        atom fab1 CA
        atom fab1 CA
        atom fab1 CA
        atom fab2 CA
        atom fab2 CA
        atom fab2 CA
        atom antigen CA
        atom NA NA
        bond 0 1
        bond 1 2
        bond 3 4
        bond 4 5
        frame 0 box 5000 4000 3000
        500 500 1500
        1500 1000 1500
        2500 1500 1500
        3300 1900 1500
        4600 2400 1500
        5900 2900 1500
        2850 1700 1500
        -1000 300 200

        """,
    }
  })
}

test "an ion that closes a loop around the box doesn't part a complex" with scenarios {
  with_tool(() => {
    write_salty_runs()
    result = run_command("clean run0.mtj run1.mtj -o clean.mtj --water PW")
    expect result.exit_code == 0
    expect result.stdout == """
      run0.mtj (restart 0): kept 3 frames, steps 0 to 200
      run1.mtj (restart 1): kept 1 frame, step 300
      kept 4 molecules (15 atoms, 11 bonds); removed 1 of water

      """
    cleaned = [
      (0, [[3900, 2200, 2000], [4500, 2500, 2000], [4800, 2700, 2000], [2000, 2500, 500]]),
      (100, [[3900, 2200, 2000], [4500, 2500, 2000], [4800, 2700, 2000], [100, 1000, 2000]]),
      (200, [[3900, 2200, 2000], [4400, 1800, 2000], [4700, 2000, 2000], [400, 1400, 2000]]),
      (300, [[-100, 2200, 2000], [400, 1400, 2000], [600, 1750, 2000], [2000, 2500, 500]]),
    ]
    expect run_command("dump clean.mtj") == CommandResult { stdout: salty_text(1, false, cleaned) }
  })
}
