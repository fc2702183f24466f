// What the commands warn of. A warning goes to standard error, and doesn't change the exit code.
import system
import ./cleaning { LostTouch }
import ./recording { Recording }
import ./series { MissingRestarts }
import ./stretch { MissingSteps }
import ./tidy { Loss }

// A file's name may have control characters in it, which this escapes.
fn log(message: Str) { Log.line("trajclean: {system.unquoted_line(message)}") }

pub fn warn_if_cut_short(found: Recording) {
  if found.is_cut_short {
    log("{found.name}: warning: its last frame is cut short, and is left out")
  }
}

spec fn has_logged(message: Str) -> Bool {
  any log(logged) returned _ { logged == message }
}

// Gives the warnings about an output that has been saved.
pub fn warn(restarts: MissingRestarts?, lost: [LostTouch], steps: MissingSteps?) {
  claim if restarts is some(found) { has_logged(missing_restarts(found)) }
  claim every loss: Loss {
    frames = lost.filter(entry => entry.loss == loss)
    frames.is_empty() or has_logged(lost_touches(loss, frames))
  }

  claim if steps is some(found) { has_logged(missing_steps(found)) }

  // It gives no others.
  claim log.calls.size
    == [
      restarts is not none,
      lost.any(entry => entry.loss == :around_box),
      lost.any(entry => entry.loss == :drift),
      steps is not none,
    ].count(is_due => is_due)

  if restarts is some(found) { log(missing_restarts(found)) }
  warn_of_loss(lost, :around_box)
  warn_of_loss(lost, :drift)
  if steps is some(found) { log(missing_steps(found)) }
}

fn warn_of_loss(lost: [LostTouch], loss: Loss) {
  frames = lost.filter(entry => entry.loss == loss)
  if not frames.is_empty() { log(lost_touches(loss, frames)) }
}

fn missing_restarts(missing: MissingRestarts) -> Text {
  restarts = missing.count.with_noun("restart")
  "warning: no file is given for {restarts}, first for restart {missing.first}"
}

fn lost_touches(loss: Loss, frames: [LostTouch]) -> Text {
  require frames.size > 0

  what = match loss {
    :around_box => "touches go around the box"
    :drift => "--drift loses a touch"
  }

  "warning: {what} in {frames.size.with_noun("frame")}, first at step {frames[0].step}"
}

fn missing_steps(missing: MissingSteps) -> Text {
  steps = missing.count.with_noun("step")
  "warning: --every finds no frame at {steps}, first at step {missing.first}"
}
