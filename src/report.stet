// What the commands tell the user about recordings.
import ./frame { Step }
import ./recording { Recording }
import ./selection { Selection }
import ./stretch { Choice }
import ./topology { Bond, Topology }

pub fn contents(recording: Recording, topology: Topology) -> List<Text> {
  var group_sizes = Map<Text, Int>()
  for atom in topology.atoms { group_sizes.increment(atom.group) }

  var lines: List<Text> = [
    "restart {recording.restart}",
    frames(recording.steps()),
    sizes(topology),
  ]
  for group, size in group_sizes { lines.push("  {group}: {size.with_noun("atom")}") }
  lines
}

// Says what became of a recording's frames, given that its first `count` weren't replaced.
pub fn kept_frames(recording: Recording, count: Size, choice: Choice) -> Text {
  steps = recording.steps()
  written = steps[..count].filter(step => choice.writes(step))
  var line = "{recording.name} (restart {recording.restart}): kept {frames(written)}"
  if written.size < count {
    line.add("; skipped {(count - written.size).with_noun("frame")}")
  }

  if count < steps.size {
    line.add("; a later restart replaced {frames(steps[count..])}")
  }

  line
}

pub fn kept_molecules(selection: Selection) -> Text {
  kept = selection.molecule_count.with_noun("molecule")
  water = selection.fates.count(fate => fate == :water)
  unselected = selection.fates.count(fate => fate == :unselected)
  var line =
    "kept {kept} ({sizes(selection.subset.topology)}); removed {water.with_commas()} of water"
  if unselected > 0 { line.add(" and {unselected.with_commas()} not selected") }
  if selection.omitted_atoms is some(count) { line.add("; omitted {count.with_noun("atom")}") }
  line
}

pub fn none_chosen(joined_steps: [Step]) -> Text {
  "no frame is chosen: the joined runs have {frames(joined_steps)}"
}

// Names the atoms by the numbers that they have in the input.
pub fn broken_bond(bond: Bond, originals: [u32]) -> Text {
  atoms = "atoms {originals[bond.first]} and {originals[bond.second]}"
  "the molecule with {atoms} can't be made whole, since its bonds go right around the box"
}

fn sizes(topology: Topology) -> Text {
  "{topology.atoms.size.with_noun("atom")}, {topology.bonds.size.with_noun("bond")}"
}

fn frames(steps: [Step]) -> Text {
  match steps {
    [] => "no frames"
    [only] => "1 frame, step {only}"
    [first, .., last] => "{steps.size.with_commas()} frames, steps {first} to {last}"
  }
}
