// Which runs `clean` joins, and which of their frames survive.
import random { Rng }
import server/scenarios { CommandResult, read_file_bytes, run_command, write_file }
import ../main { refused, with_tool, write_recording }
import ../samples { lowest_connected, topology_of }
import ./runs { magnesium, run_text, write_overlapping_runs }
import ./selecting { mixture }
import ./texts { Position, frame_text, header_text, partial_header_text }

test "the later restart wins, in whatever order the runs are named" with scenarios {
  with_tool(() => {
    write_overlapping_runs()
    expect run_command("clean {each("a b c", "c b a", "b a c")} -o out") == CommandResult {
      stdout: """
        a (restart 0): kept 2 frames, steps 0 to 10; a later restart replaced 2 frames, steps 20 to 30
        b (restart 1): kept 2 frames, steps 20 to 40
        c (restart 2): kept no frames
        kept 1 molecule (1 atom, 0 bonds); removed 0 of water

        """,
    }

    expect run_command("dump out").stdout == """
      restart 2
      atom ab N
      frame 0 box 100 100 100
      0 0 0
      frame 10 box 100 100 100
      0 0 0
      frame 20 box 100 100 100
      1 0 0
      frame 40 box 100 100 100
      1 0 0

      """
  })
}

test "a line break in a file's name can't add a line to the report" with scenarios {
  with_tool(() => {
    write_file("a\nb", write_recording("a", run_text(0, [])))
    expect run_command("clean 'a\nb' -o out").stdout.lines()[0]
      == `a\x0ab (restart 0): kept no frames`
  })
}

test "runs that don't belong together aren't joined" with scenarios {
  with_tool(() => {
    write_overlapping_runs()
    _ = write_recording("other", "restart 3\natom ab C\n")
    expect run_command("clean a b other -o out")
      == refused("other: it can't be joined to a: atom 0 is ab C, not ab N")
    _ = write_recording("twin", run_text(1, [50]))
    expect run_command("clean a b twin -o out")
      == refused("twin: b is restart 1 too, so neither is later")
    expect read_file_bytes("out") is none
  })
}

test "runs that differ only in their water still aren't joined" with scenarios {
  with_tool(() => {
    _ = write_recording("a", mixture)
    _ = write_recording("b", mixture.replace("restart 0", "restart 1").replace("SOL", "WAT"))
    expect run_command("clean a b -o out")
      == refused("b: it can't be joined to a: atom 0 is WAT O, not SOL O")
  })
}

test "nothing is written if one water's group differs, or a run is named twice" with scenarios {
  with_tool(() => {
    _ = write_recording("run0.mtj", magnesium)
    atoms: List<Text> = ["heavy N", "heavy CA", "heavy C", "ion MG", "SOL OW", "WAT OW"]
    last_frame = magnesium.cut_text("frame 200").1 else panic("it has that frame")
    _ = write_recording(
      "run1.mtj",
      header_text(1, atoms, [(0, 1), (1, 2), (3, 4)]) + "frame 300{last_frame}",
    )

    expect run_command("clean run0.mtj run1.mtj -o out")
      == refused("run1.mtj: it can't be joined to run0.mtj: atom 5 is WAT OW, not SOL OW")
    expect run_command("clean run0.mtj run0.mtj -o out")
      == refused("run0.mtj: run0.mtj is restart 0 too, so neither is later")
    expect read_file_bytes("out") is none
  })
}

fn draw_three(edit rng: Rng, low: Int, high: Int) -> [Int; 3] {
  [rng.between(low, high), rng.between(low, high), rng.between(low, high)]
}

// Returns a frame's text with each atom thrown into some image, and then as it should be written.
// The atoms are truly near the middle of the box, so that's where they all belong.
fn draw_frame(edit rng: Rng, step: Int, atom_count: Int, kept: [Int]) -> (Text, Text) {
  box = draw_three(edit rng, 9000, 11_000)
  var stored = List<Position>(), cleaned = List<Position>()
  for atom in 0..atom_count {
    place = draw_three(edit rng, 4500, 5500)
    var image = place
    for i, boxes in draw_three(edit rng, -2, 2) { image[i] += boxes * box[i] }
    stored.push(image)
    if kept.has(atom) { cleaned.push(place) }
  }

  (frame_text(step, box, stored), frame_text(step, box, cleaned))
}

// The proofs stop short of the command line and the saved file, so this goes from one to the other.
test "any runs are cleaned as a simple model says" (seed: u64, only_ab: Bool, drifts: Bool)
    with scenarios {
  var rng = random.new(seed)
  groups = List.filled_by(rng.between(1, 8), _ => ["SOL", "W", "NA", "ab"][rng.below(4)]) + ["ab"]
  pairs = List.filled_by(rng.below(6), _ => (u8(rng.below(99)), u8(rng.below(99))))
  whole = topology_of(groups, pairs)
  lowest = lowest_connected(whole)
  atoms = List.filled_by(groups.size, atom => Int(atom))
  kept = atoms.filter(atom => {
    mates = atoms.filter(other => lowest[other] == lowest[atom]).map(other => groups[other])
    mates.has("ab") or (mates.has("NA") and not only_ab)
  })

  with_tool(() => {
    var names = List<Text>(), history = List<(Int, Text)>(), restart = 0
    for _ in 0..rng.between(1, 4) {
      restart += rng.between(1, 2)
      var text = partial_header_text(restart, whole, atoms), step = rng.below(6)
      for _ in 0..rng.below(4) {
        (stored, cleaned) = draw_frame(edit rng, step, atoms.size, kept)
        text.add(stored)
        history.retain(earlier => earlier.0 < step)
        history.push((step, cleaned))
        step += rng.between(1, 2)
      }

      _ = write_recording("run{restart}", text)
      names.insert(rng.below(names.size + 1), "run{restart}")
    }

    inputs = names.map(name => read_file_bytes(name))
    var command = "clean {names.join(" ")} -o out"
    if only_ab { command.add(" --select ab") }
    if drifts { command.add(" --drift") }
    if groups.has("W") {
      command.add(" --water W")
    } else {
      expect run_command("{command} --water W") == refused("no atom is in the --water group W")
    }

    expect run_command(command).exit_code == 0
    expect run_command("dump out") == CommandResult {
      stdout: partial_header_text(restart, whole, kept) + history.map(frame => frame.1).join(""),
    }

    expect names.map(name => read_file_bytes(name)) == inputs
  })
}
