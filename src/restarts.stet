// Decides which runs may be joined, and which of their frames survive.
import ./frame { Step }
import ./topology { Topology }

// The steps of one run's frames.
pub type Steps = List<Step> where every i in 1..it.size { it[i - 1] < it[i] }

// Returns how two topologies differ, in words for the user, or none if they may be joined.
pub fn difference(ours: Topology, theirs: Topology) -> Text? {
  claim (result is none) == (ours.atoms == theirs.atoms and ours.bonds == theirs.bonds)

  if ours.atoms.size != theirs.atoms.size {
    return "the number of atoms is {ours.atoms.size}, not {theirs.atoms.size}"
  }

  for at, atom in ours.atoms {
    other = theirs.atoms[at]
    if atom != other {
      return "atom {at} is {atom.group} {atom.name}, not {other.group} {other.name}"
    }
  }

  if ours.bonds != theirs.bonds { "the bonds differ" } else { none }
}

// Whether a restart after run number `run` has a frame at this step or an earlier one.
spec fn is_replaced(runs: [Steps], run: Int, step: Int) -> Bool {
  any later in run + 1..runs.size {
    any i in 0..runs[later].size { runs[later][i] <= step }
  }
}

// A frame is dropped if a later restart replaces it, and only then.
spec fn keeps_survivors(runs: [Steps], run: Int, count: Int) -> Bool {
  0 <= run < runs.size
    and count <= runs[run].size
    and every i in 0..runs[run].size { (i >= count) == is_replaced(runs, run, runs[run][i]) }
}

// Returns how many frames to keep from the start of each run. The latest restart comes last.
pub fn surviving_counts(runs: [Steps]) -> List<Size> {
  claim result.size == runs.size
  claim every run in 0..runs.size { keeps_survivors(runs, run, result[run]) }

  // Whatever the runs are, time in the joined recording never stands still or goes back.
  claim every run in 0..runs.size {
    every later in run + 1..runs.size {
      if result[run] > 0 and result[later] > 0 { runs[run][result[run] - 1] < runs[later][0] }
    }
  }

  var counts = List.filled(runs.size, Size(0))
  var earliest_restart: Step? = none
  spec var its_run = 0
  for run, steps in reverse runs {
    // `earliest_restart` is a step of one of the later runs, and none of them has a lower one.
    invariant if earliest_restart is some(restart) {
      run <= its_run < runs.size and runs[its_run].size > 0 and runs[its_run][0] == restart
    }

    invariant every later in run..runs.size {
      every step in runs[later] { earliest_restart is some(restart) and restart <= step }
    }

    counts[run] = if earliest_restart is some(restart) {
      steps.partition_point(step => step < restart)
    } else {
      steps.size
    }

    if counts[run] > 0 {
      earliest_restart = steps[0]
      spec its_run = run
    }
  }

  counts
}
