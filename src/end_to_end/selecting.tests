// Which atoms `clean` writes.
import random
import server/scenarios { CommandResult, read_file_bytes, run_command }
import ../frame { Frame }
import ../main { refused, with_tool, write_recording }
import ../scenes { Scene }
import ./runs { magnesium, ring, write_salty_runs }
import ./texts { partial_frame_text, partial_header_text }

// ## Water and --select

pub const mixture = """
  restart 0
  atom SOL O
  atom antigen C
  atom W W
  atom ab N
  atom ab CA
  bond 4 3
  frame 7 box 100 100 100
  10 11 12
  20 21 22
  30 31 32
  40 41 42
  50 51 52

  """

test "clean writes just the selected molecules" with scenarios {
  with_tool(() => {
    _ = write_recording("run", mixture)
    expect run_command("clean run -o out --select ab --water W").stdout == """
      run (restart 0): kept 1 frame, step 7
      kept 1 molecule (2 atoms, 1 bond); removed 2 of water and 1 not selected

      """
    expect run_command("dump out").stdout == """
      restart 0
      atom ab N
      atom ab CA
      bond 1 0
      frame 7 box 100 100 100
      40 41 42
      50 51 52

      """
    expect run_command("clean run -o other -s ab -s antigne")
      == refused("no molecule but water has an atom in the group antigne")
  })
}

test "a --water group that no atom has is refused, and nothing is written" with scenarios {
  with_tool(() => {
    write_salty_runs()
    group = each("PWW", "pw", "WAT")
    expect run_command("clean run0.mtj -o wet.mtj {each("", "--water PW")} --water {group}")
      == refused("no atom is in the --water group {group}")
    expect read_file_bytes("wet.mtj") is none
  })
}

// ## --omit

const hydrogens = """
  restart 0
  atom antibody H
  atom antibody N
  atom antibody CA
  atom antibody HA
  atom antibody C
  atom SOL OW
  atom SOL HW1
  atom SOL HW2
  atom antigen OH
  atom antigen HH
  atom antigen CZ
  atom ion NA
  bond 0 1
  bond 1 2
  bond 2 3
  bond 2 4
  bond 5 6
  bond 5 7
  bond 8 9
  bond 10 8
  frame 0 box 3000 3000 3000
  2770 1500 1500
  2870 1500 1500
  10 1540 1500
  10 1640 1500
  150 1500 1500
  1000 700 2100
  1096 700 2100
  976 793 2100
  450 1500 1500
  450 1600 1500
  590 1500 1500
  2400 700 2100
  frame 100 box 3000 3000 3000
  2570 1500 1500
  2670 1500 1500
  2810 1540 1500
  2810 1640 1500
  2950 1500 1500
  1200 650 2000
  1296 650 2000
  1176 743 2000
  250 1500 1500
  250 1600 1500
  390 1500 1500
  1000 2900 2000

  """

test "clean leaves out the hydrogens" with scenarios {
  with_tool(() => {
    _ = write_recording("run.mtj", hydrogens)
    expect run_command("clean run.mtj -o heavy.mtj --omit 'H*'") == CommandResult {
      stdout: """
        run.mtj (restart 0): kept 2 frames, steps 0 to 100
        kept 3 molecules (6 atoms, 3 bonds); removed 1 of water; omitted 3 atoms

        """,
    }

    expect run_command("dump heavy.mtj").stdout == """
      restart 0
      atom antibody N
      atom antibody CA
      atom antibody C
      atom antigen OH
      atom antigen CZ
      atom ion NA
      bond 0 1
      bond 1 2
      bond 4 3
      frame 0 box 3000 3000 3000
      -130 1500 1500
      10 1540 1500
      150 1500 1500
      450 1500 1500
      590 1500 1500
      -600 700 2100
      frame 100 box 3000 3000 3000
      -330 1500 1500
      -190 1540 1500
      -50 1500 1500
      250 1500 1500
      390 1500 1500
      1000 2900 2000

      """
  })
}

test "a name without a * is matched whole, and an omitted ion is gone" with scenarios {
  with_tool(() => {
    _ = write_recording("run.mtj", hydrogens)
    expect run_command("clean run.mtj -o some.mtj --omit H --omit NA --from 100") == CommandResult {
      stdout: """
        run.mtj (restart 0): kept 1 frame, step 100; skipped 1 frame
        kept 2 molecules (7 atoms, 5 bonds); removed 1 of water; omitted 2 atoms

        """,
    }

    expect run_command("dump some.mtj").stdout == """
      restart 0
      atom antibody N
      atom antibody CA
      atom antibody HA
      atom antibody C
      atom antigen OH
      atom antigen HH
      atom antigen CZ
      bond 0 1
      bond 1 2
      bond 1 3
      bond 4 5
      bond 6 4
      frame 100 box 3000 3000 3000
      2670 1500 1500
      2810 1540 1500
      2810 1640 1500
      2950 1500 1500
      3250 1500 1500
      3250 1600 1500
      3390 1500 1500

      """
  })
}

test "the report counts each omitted atom of the selected molecules once" with scenarios {
  with_tool(() => {
    _ = write_recording("run.mtj", hydrogens)
    (names, kept, omitted) = each(
      ("--omit 'H*' --omit HH", "2 atoms, 1 bond", "1 atom"),
      ("--omit HW1 --omit CA", "3 atoms, 2 bonds", "0 atoms"),
    )
    expect run_command("clean run.mtj -o antigen.mtj --select antigen {names}") == CommandResult {
      stdout: """
        run.mtj (restart 0): kept 2 frames, steps 0 to 100
        kept 1 molecule ({kept}); removed 1 of water and 2 not selected; omitted {omitted}

        """,
    }
  })
}

test "nothing is written if --omit is misspelled, leaves no atom or cuts a molecule"
    with scenarios {
  with_tool(() => {
    _ = write_recording("run.mtj", hydrogens)
    (options, message) = each(
      ("--omit 'H*' --omit Na", "no atom matches the --omit name Na"),
      ("--select ion --omit NA", "no atom is left, since --omit matches all that were selected"),
      ("--omit 'H*' --omit CA", "--omit would cut a molecule in two, between atoms 1 and 4"),
    )
    expect run_command("clean run.mtj -o out {options}") == refused(message)
    expect read_file_bytes("out") is none
  })
}

test "a water that's bonded to an omitted ion is written" with scenarios {
  with_tool(() => {
    _ = write_recording("run0.mtj", magnesium)
    expect run_command("clean run0.mtj -o clean.mtj --omit MG") == CommandResult {
      stdout: """
        run0.mtj (restart 0): kept 3 frames, steps 0 to 200
        kept 2 molecules (4 atoms, 2 bonds); removed 1 of water; omitted 1 atom

        """,
    }

    expect run_command("dump clean.mtj").stdout == """
      restart 0
      atom heavy N
      atom heavy CA
      atom heavy C
      atom SOL OW
      bond 0 1
      bond 1 2
      frame 0 box 3000 3000 3000
      2800 1500 1500
      2940 1500 1500
      3080 1500 1500
      4210 500 1500
      frame 100 box 3100 3100 3100
      4000 1500 1500
      4140 1500 1500
      4280 1500 1500
      2900 500 1500
      frame 200 box 2900 2900 2900
      2360 1500 1500
      2500 1500 1500
      2640 1500 1500
      3010 500 1500

      """
  })
}

test "a chain can't be cut at its middle atom" with scenarios {
  with_tool(() => {
    _ = write_recording("run0.mtj", magnesium)
    expect run_command("clean run0.mtj -o cut.mtj --omit CA")
      == refused("--omit would cut a molecule in two, between atoms 0 and 2")
    expect read_file_bytes("cut.mtj") is none
  })
}

test "a ring that --omit opens can't go around the box" with scenarios {
  with_tool(() => {
    _ = write_recording("run", ring + "0 0 0\n0 0 0\n0 0 100\n0 0 200\n")
    expect run_command("clean run -o out --omit B").exit_code == 0
    expect run_command("dump out").stdout.ends_with("300\n0 0 300\n0 0 200\n")
  })
}

// So sizes, middles and touches all come from the atoms that are written.
test "omitting atoms is like cleaning a run that never had them" (seed: u64) with scenarios {
  var rng = random.new(seed)
  scene = Scene.draw(edit rng)
  atoms = List.filled_by(scene.molecule_of.size, atom => Int(atom))

  // Each atom hangs from an earlier one, and is omitted with it, so that no molecule is cut.
  var omitted: List<Int> = [atoms.size - 1]
  for atom in 1..atoms.size - 1 {
    parent = scene.topology.bonds.first_where(bond => bond.second == atom)?.first
    if rng.chance(0.25) or (parent is some(its) and omitted.has(its)) { omitted.push(atom) }
  }

  left = atoms.filter(atom => not omitted.has(atom))
  var full = partial_header_text(0, scene.topology, atoms)
  var bare = partial_header_text(0, scene.topology, left)
  for step in 0..5 {
    frame = Frame { ..scene.draw_frame(edit rng), step }
    full.add(partial_frame_text(frame, atoms))
    bare.add(partial_frame_text(frame, left))
  }

  options = ["--drift", "--from 1", "--to 3", "--every 2"].filter(_ => rng.chance(0.3)).join(" ")
  names = omitted.map(atom => "--omit A{atom}").join(" ")
  with_tool(() => {
    _ = write_recording("run", bare)
    expected = run_command("clean run -o expected {options}")
    expect expected.exit_code == 0

    _ = write_recording("run", full)
    expect run_command("clean run -o out {options} {names}") == CommandResult {
      ..expected,
      stdout: "{expected.stdout.trim_end()}; omitted {omitted.size.with_noun("atom")}\n",
    }

    expect read_file_bytes("out") == read_file_bytes("expected")
  })
}
