// The runs that the tests of more than one topic use.
import ../main { write_recording }
import ./texts { Position, frame_text, header_text }

pub const sample = """
  restart 2
  atom ab N
  atom ab CA
  atom SOL O
  bond 0 1
  frame 0 box 100 200 300
  1 2 3
  -4 5 6
  7 8 900
  frame 50 box 101 201 301
  2 3 4
  5 6 7
  8 9 10

  """

// Where the sample's frames begin, in its text and in its recording.
pub const second_frame_text = sample.find_bytes("frame 50") else panic("it has two frames")
pub const first_frame_at = 28 + 17 + 8 + 4
pub const second_frame_at = first_frame_at + 43 + 8

// A run of one atom, whose position is its restart number, so that each frame shows its source.
pub fn run_text(restart: Int, steps: [Int]) -> Text {
  frames = steps.map(step => frame_text(step, [100; 3], [[restart, 0, 0]]))
  header_text(restart, ["ab N"], []) + frames.join("")
}

pub fn write_overlapping_runs() {
  _ = write_recording("a", run_text(0, [0, 10, 20, 30]))
  _ = write_recording("b", run_text(1, [20, 40]))
  _ = write_recording("c", run_text(2, []))
}

pub const ring = """
  restart 0
  atom SOL O
  atom ab A
  atom ab B
  atom ab C
  bond 1 2
  bond 2 3
  bond 3 1
  frame 5 box 100 200 300

  """

// An antibody of 11 atoms, an antigen of 2 and two ions. Each frame gives the antigen and the ions.
pub fn salty_text(restart: Int, has_water: Bool, frames: [(Int, [Position; 4])]) -> Text {
  var atoms: List<Text> = List.filled(11, "antibody CA")
  atoms.extend(["antigen CA", "antigen CA", "CAL CAL", "NA NA"])
  if has_water { atoms.push("PW W") }
  bonds = List.filled_by(10, atom => (Int(atom), atom + 1)) + [(11, 12)]
  var antibody: List<Position> = List.filled_by(9, i => [400 + 400 * i, 1000, 2000])
  antibody.extend([[3600, 1500, 2000], [3600, 2000, 2000]])

  var text = header_text(restart, atoms, bonds)
  for (step, others) in frames {
    var positions = antibody + others
    if has_water { positions.push([2000, 3000, 3500]) }
    text.add(frame_text(step, [4000; 3], positions))
  }

  text
}

// The antigen is bound to the antibody's last atom. At step 100, the sodium touches two images of
// the antibody. At step 200 it touches the antibody's first atom and the antigen. At step 300, the
// antigen itself touches two images of the antibody.
pub fn write_salty_runs() {
  first = [
    (0, [[3900, 2200, 2000], [500, 2500, 2000], [800, 2700, 2000], [2000, 2500, 500]]),
    (100, [[3900, 2200, 2000], [500, 2500, 2000], [800, 2700, 2000], [100, 1000, 2000]]),
    (200, [[3900, 2200, 2000], [400, 1800, 2000], [700, 2000, 2000], [400, 1400, 2000]]),
  ]
  second = [(300, [[3900, 2200, 2000], [400, 1400, 2000], [600, 1750, 2000], [2000, 2500, 500]])]
  _ = write_recording("run0.mtj", salty_text(0, true, first))
  _ = write_recording("run1.mtj", salty_text(1, true, second))
}

// An antibody of three atoms, with its antigen, moves 900 pm along x in each 100 steps, and an ion
// moves along y too. Each restart is a little higher on z.
pub fn moving_text(restart: Int, steps: [Int]) -> Text {
  var text = header_text(restart, moving_atoms + ["SOL OW"], moving_bonds)
  z = 2000 + 100 * restart
  for step in steps {
    starts = [(3100, 2000), (3500, 2000), (3900, 2000), (3900, 2400)]
    complex: List<Position> = starts.map(((x, y)) => [(x + 9 * step) % 4000, y, z])
    ion = [(3500 + 9 * step) % 4000, (1000 - 8 * step).floor_mod(4000), z + 1000]
    text.add(frame_text(step, [4000; 3], complex + [ion, [200, 200, 200]]))
  }

  text
}

const moving_atoms: List<Text> = [
  "antibody CA", "antibody CA", "antibody CA", "antigen CA", "NA NA",
]

const moving_bonds = [(0, 1), (1, 2)]

// How a recording of the moving runs begins, once it's cleaned.
pub const moving_header = header_text(1, moving_atoms, moving_bonds)

pub fn write_moving_runs() {
  _ = write_recording("run0.mtj", moving_text(0, List.filled_by(10, i => 100 * i)))
  _ = write_recording("run1.mtj", moving_text(1, [400, 600, 700, 800]))
}

// The first water is bonded to the magnesium, and the box changes size.
pub const magnesium = """
  restart 0
  atom heavy N
  atom heavy CA
  atom heavy C
  atom ion MG
  atom SOL OW
  atom SOL OW
  bond 0 1
  bond 1 2
  bond 3 4
  frame 0 box 3000 3000 3000
  2800 1500 1500
  2940 1500 1500
  80 1500 1500
  1000 500 1500
  1210 500 1500
  2000 2500 300
  frame 100 box 3100 3100 3100
  900 1500 1500
  1040 1500 1500
  1180 1500 1500
  2690 500 1500
  2900 500 1500
  2000 2500 300
  frame 200 box 2900 2900 2900
  2360 1500 1500
  2500 1500 1500
  2640 1500 1500
  2800 500 1500
  110 500 1500
  2000 2500 300

  """
