// Taking a step from the page, and saying why if it's refused.
import widgets/toasts
import ../rules/journal { Mismatch }
import ../rules/ledger { Refusal }
import ../rules/legs { Leg }
import ../rules/steps { Objection, Step }
import ../words
import ../work/changes

// Returns why the step was refused, or none if it was taken.
pub fn attempt(gap: Leg, step: Step) -> Text? {
  await changes.take_step(gap, step) catch reason {
    return match reason {
      Objection(objection) => explain(objection, gap)
      Refusal(_) => "They're in another truck at that time."
      Mismatch(:stranger(name)) => "{name} is no longer in the records."
      Mismatch(:gap_gone) => "This gap is no longer in the records."
      Mismatch(:other_times) => "This gap no longer has the times that were entered."
    }
  }

  none
}

pub fn act(gap: Leg, step: Step) {
  if await attempt(gap, step) is some(problem) { toasts.show(problem, kind: :error) }
}

fn explain(objection: Objection, gap: Leg) -> Text {
  match objection {
    :out_of_turn => "This gap has changed since, so that no longer applies."
    :needs_times => "Enter the times of the move first."
    :not_a_yard_move => "A yard move has to be short, and stay in one yard."
    :outside_readings =>
      "The move has to fall between the readings, from {words.period(gap.movement.span)}."
    :too_fast => {
      least = words.length(steps.least_minutes(gap.movement))
      "{words.miles(gap.movement.miles())} miles take at least {least}."
    }
  }
}
