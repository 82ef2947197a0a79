// The bar under a gap, which says where it stands and has what can be done next.
import icons { Icon }
import router
import ../desk
import ../rules/evidence { Suspect }
import ../rules/legs { Assignment, Leg, Use }
import ../rules/tally { share_of }
import ./acting { act }

pub view DecisionBar(gap: Leg, suspect: Suspect?, edit use: Use) {
  <footer class="decision" data-share={share_of(gap.status).name} tabindex="-1">
    <p role="status">{status_line(gap, suspect)}</p>
    if gap.is_unexplained() {
      if gap.movement.stays_in_yard() { <UseChoice use={edit @use}/> }
      if suspect is some(chosen) and gap.timing != :unknown {
        <ProposeButton gap={gap} suspect={chosen} use={@use}/>
      }
    } else {
      <button on.click={act(gap, :reopen)}>
        if gap.status is :proposed(_) { "Take back" } else { "Reopen" }
      </button>
      <NextButton gap={gap}/>
    }
  </footer>
}

fn status_line(gap: Leg, suspect: Suspect?) -> Text {
  match gap.status {
    :proposed(assignment) => "Proposed as {describe(assignment)}. It's waiting to be confirmed."
    :confirmed(assignment) => "Confirmed as {describe(assignment)}."
    _ if suspect is some(chosen) and chosen.alibi is some(:at_the_wheel(_)) =>
      "Nobody can be in two trucks at once."
    else => "Nobody was signed in."
  }
}

fn describe(assignment: Assignment) -> Text {
  match assignment.use {
    :driving => "{assignment.person}'s driving"
    :yard_move => "{assignment.person}'s yard move"
  }
}

view UseChoice(edit use: Use) {
  <div class="segmented" role="group" aria-label="Count it as">
    <button aria-pressed={@use == :yard_move} on.click={@use = :yard_move}>"Yard move"</button>
    <button aria-pressed={@use == :driving} on.click={@use = :driving}>"Driving"</button>
  </div>
}

// Travel times are estimates and records can be wrong, so only another truck is a firm alibi.
view ProposeButton(gap: Leg, suspect: Suspect, use: Use) {
  live name = suspect.person.name
  live is_impossible = suspect.alibi is some(:at_the_wheel(_))
  live anyway = if suspect.alibi is none or @is_impossible { "" } else { " anyway" }

  <button
    class="primary"
    disabled={@is_impossible}
    on.click={act(gap, :propose(Assignment { person: @name, use }))}
  >
    match use {
      :driving => "Propose {@name}{@anyway}"
      :yard_move => "Mark as {@name}'s yard move{@anyway}"
    }
  </button>
}

view NextButton(gap: Leg) {
  if next_to_explain(gap, desk.gaps) is some(index) {
    <button class="primary" on.click={router.push("/?gap={index + 1}")}>
      "Next gap"
      <Icon name={icons.arrow_right}/>
    </button>
  }
}

// The next gap that's unexplained, going round to the start if need be.
fn next_to_explain(current: Leg, gaps: [Leg]) -> Int? {
  here = try gaps.find_where(gap => gap.movement.is_same(current.movement))
  for step in 1..gaps.size {
    index = (here + step) % gaps.size
    if gaps[index].is_unexplained() { return index }
  }

  none
}
