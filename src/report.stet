// What the commands tell the user about recordings.
import ./frame { Step }
import ./recording { Recording }

// Says which of a recording's frames were kept, given that its first `count` were.
pub fn kept_frames(recording: Recording, count: Size) -> Text {
  steps = recording.steps()
  var line = "{recording.name} (restart {recording.restart}): kept {frames(steps[..count])}"
  if count < steps.size {
    line.add("; a later restart replaced {frames(steps[count..])}")
  }

  line
}

fn frames(steps: [Step]) -> Text {
  match steps {
    [] => "no frames"
    [only] => "1 frame, step {only}"
    [first, .., last] => "{steps.size.with_commas()} frames, steps {first} to {last}"
  }
}
