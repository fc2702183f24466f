// What the commands warn of. A warning goes to standard error, and doesn't change the exit code.
import system
import ./cleaning { LostTouch }
import ./recording { Recording }
import ./series { MissingRestarts }
import ./stretch { MissingSteps }
import ./tidy { Loss }

// A file's name may have control characters in it, which this escapes.
fn log(message: Str) { Log.line("trajclean: {system.unquoted_line(message)}") }

pub fn warn_if_cut_short(found: Recording) {
  if found.is_cut_short {
    log("{found.name}: warning: its last frame is cut short, and is left out")
  }
}

spec fn has_logged(message: Str) -> Bool {
  any log(logged) returned _ { logged == message }
}

// Gives the warnings about an output that has been saved.
pub fn warn(restarts: MissingRestarts?, lost: [LostTouch], steps: MissingSteps?) {
  claim if restarts is some(found) { has_logged(missing_restarts(found)) }
  claim every loss: Loss {
    if lost_touches(lost, loss) is some(message) { has_logged(message) }
  }

  claim if steps is some(found) { has_logged(missing_steps(found)) }

  // It gives no others.
  claim log.calls.size
    == [
      restarts is not none,
      lost.any(entry => entry.loss == :around_box),
      lost.any(entry => entry.loss == :drift),
      steps is not none,
    ].count(is_due => is_due)

  if restarts is some(found) { log(missing_restarts(found)) }
  if lost_touches(lost, :around_box) is some(message) { log(message) }
  if lost_touches(lost, :drift) is some(message) { log(message) }
  if steps is some(found) { log(missing_steps(found)) }
}

fn missing_restarts(missing: MissingRestarts) -> Text {
  restarts = missing.count.with_noun("restart")
  "warning: no file is given for {restarts}, first for restart {missing.first}"
}

// Returns none if no frame has this kind of loss.
fn lost_touches(lost: [LostTouch], loss: Loss) -> Text? {
  claim (result is not none) == any entry in lost { entry.loss == loss }

  first = try lost.first_where(entry => entry.loss == loss)
  count = lost.count(entry => entry.loss == loss).with_noun("frame")
  what = match loss {
    :around_box => "touches go around the box"
    :drift => "--drift loses a touch"
  }

  "warning: {what} in {count}, first at step {first.step}"
}

fn missing_steps(missing: MissingSteps) -> Text {
  steps = missing.count.with_noun("step")
  "warning: --every finds no frame at {steps}, first at step {missing.first}"
}
