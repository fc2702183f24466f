// The recordings of one simulation, in the order of their restarts.
import ./frame { Step }
import ./recording { Recording }
import ./refusal { Refusal }
import ./report
import ./restarts
import ./stretch { Choice, Stretch }
import ./topology { Topology }

// The fields can't be written from outside, so `add` is the only way to join two recordings.
pub type Series { pub readonly topology: Topology, pub readonly recordings: List<Recording> }
  claim @recordings.size > 0
  claim every i in 1..@recordings.size { @recordings[i - 1].restart < @recordings[i].restart }

pub fn Series.new(take first: Recording, take topology: Topology) -> Series {
  claim result.topology == old topology and result.recordings == [old first]

  Series { topology, recordings: [first] }
}

pub fn Series.add(edit self, take next: Recording, topology: Topology) {
  claim @topology == old @topology
  claim @recordings.size == (old @recordings).size + if succeeds { 1 } else { 0 }

  // The runs that it holds are the old ones, and the new one if that's accepted.
  claim if fails { @recordings == old @recordings }
  claim if succeeds { is_permutation(@recordings, old @recordings + [old next]) }

  // It's refused if its atoms or bonds differ, or if its restart number is taken, and only then.
  claim fails
    == (topology.atoms != @topology.atoms
      or topology.bonds != @topology.bonds
      or any other in old @recordings { other.restart == (old next).restart })

  if restarts.difference(topology, @topology) is some(difference) {
    fail refusal.of_file(next.name, "it can't be joined to {@recordings[0].name}: {difference}")
  }

  at = @recordings.partition_point(other => other.restart < next.restart)
  if @recordings.get(at) is some(other) and other.restart == next.restart {
    fail refusal.of_file(
      next.name,
      "{other.name} is restart {next.restart} too, so neither is later",
    )
  }

  @recordings.insert(at, next)
}

pub fn Series.latest_restart(self) -> u32 {
  claim any found in @recordings { found.restart == result }
  claim every found in @recordings { found.restart <= result }

  @recordings[@recordings.size - 1].restart
}

// The restart numbers between the lowest and the highest that have no recording.
pub data MissingRestarts { count: Int, first: Int }

spec fn Series.lacks(self, restart: Int) -> Bool {
  (any lower in @recordings { lower.restart < restart })
    and (any higher in @recordings { higher.restart > restart })
    and every found in @recordings { found.restart != restart }
}

// Whether `found` has the first missing restart, or is none if no restart is missing.
pub spec fn Series.has_first_missing(self, found: MissingRestarts?) -> Bool {
  opaque
  (if found is some(missing) { @lacks(missing.first) }) and every restart: Int {
    if @lacks(restart) { found is some(missing) and missing.first <= restart }
  }
}

// It counts them without visiting them, since there may be four billion.
pub fn Series.find_missing_restarts(self) -> MissingRestarts? {
  claim @has_first_missing(result)

  for at in 1..@recordings.size {
    invariant every restart: Int {
      if @lacks(restart) { restart > @recordings[at - 1].restart }
    }

    next = Int(@recordings[at - 1].restart) + 1
    if @recordings[at].restart > next {
      span = Int(@latest_restart()) - @recordings[0].restart + 1
      return MissingRestarts { count: span - @recordings.size, first: next }
    }
  }

  none
}

// Whether a run has this frame, and no later restart has one at its step or an earlier one.
pub spec fn Series.survives(self, run: Int, number: Int) -> Bool {
  0 <= run < @recordings.size
    and 0 <= number < @recordings[run].frame_count()
    and every later in run + 1..@recordings.size {
      every its in 0..@recordings[later].frame_count() {
        @recordings[run].step(number) < @recordings[later].step(its)
      }
    }
}

// Returns how many frames to keep from the start of each recording.
pub fn Series.surviving_counts(self) -> List<Size> {
  claim result.size == @recordings.size
  claim every run, count in result { count <= @recordings[run].frame_count() }
  claim every run, count in result {
    every number in 0..@recordings[run].frame_count() { @survives(run, number) == (number < count) }
  }

  // allow(slow-guard): it looks at each frame's step once, which is nothing beside reading the frame.
  restarts.surviving_counts(@recordings.map(each => restarts.Steps(each.steps())))
}

// Whether a frame at this step is left once the runs are joined.
pub spec fn Series.has_frame_at(self, step: Int) -> Bool {
  opaque
  any run, recording in @recordings {
    any number in 0..recording.frame_count() {
      @survives(run, number) and recording.step(number) == step
    }
  }
}

pub proof fn Series.lower_step_comes_earlier(self, step: Int, run: Int, number: Int) {
  require @has_frame_at(step), @survives(run, number)
  claim @recordings[run].step(number) <= step
    or (any its in 0..number { @recordings[run].step(its) == step })
    or any earlier in 0..run {
      any its in 0..@recordings[earlier].frame_count() {
        @survives(earlier, its) and @recordings[earlier].step(its) == step
      }
    }
}

pub fn Series.steps(self) -> restarts.Steps {
  claim every step in result { @has_frame_at(step) }
  claim every run, recording in @recordings {
    every number in 0..recording.frame_count() {
      if @survives(run, number) {
        any step in result { step == recording.step(number) }
      }
    }
  }

  counts = @surviving_counts()
  var steps = List<Step>()
  for run, recording in @recordings { steps.extend(recording.steps()[..counts[run]]) }

  restarts.Steps(steps)
}

// Whether these are just the frames that were asked for, and there are some if any were.
pub spec fn Series.is_choice_for(self, wanted: Stretch, choice: Choice) -> Bool {
  opaque
  wanted.is_met_by(@steps(), choice) and (wanted == Stretch {} or not choice.steps.is_empty())
}

pub fn Series.choose_frames(self, wanted: Stretch) -> Choice {
  claim if succeeds { @is_choice_for(wanted, result) }

  steps = @steps()
  choice = wanted.choose(steps)
  if wanted.is_given() and choice.steps.is_empty() {
    // Damage may hide the frames that were asked for, so it's the first thing to report.
    counts = @surviving_counts()
    for at, found in @recordings { found.check_none_hidden(counts[at], wanted.to) }
    fail Refusal { message: report.none_chosen(steps) }
  }

  choice
}
