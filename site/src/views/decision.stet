// The bar under a gap, which says where it stands and has what can be done next.
import icons { Icon }
import router
import ../desk
import ../rules/evidence { Suspect }
import ../rules/legs { Assignment, Leg, Message, Use }
import ../rules/steps { Step }
import ../rules/tally { share_of }
import ../sentences
import ./acting { act }
import ./prompts { AnswerDialog, AskDialog, TimesDialog }

type Prompt = ask | answer(Message) | times

pub view DecisionBar(gap: Leg, suspect: Suspect?, edit use: Use) {
  var prompt: Prompt? = none

  <footer class="decision" data-share={share_of(gap.status).name} tabindex="-1">
    <p role="status">{status_line(gap, suspect, desk.entries_for(gap).last()?.step)}</p>
    if gap.is_unexplained() {
      if gap.status is :asked(question) {
        <button on.click={await act(gap, :reopen)}>"Drop the question"</button>
        <button on.click={@prompt = :answer(question)}>"Record the answer"</button>
      } else {
        <button on.click={@prompt = :ask}>"Ask for an explanation"</button>
      }
      if gap.timing == :unknown {
        <button class="primary" on.click={@prompt = :times}>"Enter the times"</button>
      } else {
        if gap.timing == :entered {
          <button on.click={@prompt = :times}>"Change the times"</button>
        }
        if gap.movement.stays_in_yard() { <UseChoice use={edit @use}/> }
        if suspect is some(chosen) { <ProposeButton gap={gap} suspect={chosen} use={@use}/> }
      }
    } else {
      <button on.click={await act(gap, :reopen)}>
        if gap.status is :proposed(_) { "Take back" } else { "Reopen" }
      </button>
      if gap.status is :proposed(_) {
        <a class="button" href="/?screen=corrections">"See the correction"</a>
      }
      <NextButton gap={gap}/>
    }
  </footer>
  match @prompt {
    some(:ask) => <AskDialog gap={gap} suggested={suspect?.person.name} on.close={@prompt = none}/>
    some(:answer(question)) => <AnswerDialog
      gap={gap}
      question={question}
      on.close={@prompt = none}
    />
    some(:times) => <TimesDialog gap={gap} on.close={@prompt = none}/>
    none => {}
  }
}

fn status_line(gap: Leg, suspect: Suspect?, latest: Step?) -> Text {
  match gap.status {
    :proposed(made) => "Proposed as {sentences.assignment(made)}. It's waiting to be confirmed."
    :confirmed(made) => "Confirmed as {sentences.assignment(made)}."
    _ if suspect?.alibi is some(:at_the_wheel(_)) => "Nobody can be in two trucks at once."
    :asked(question) => "Waiting for {question.person} to explain."
    _ if latest is some(step) and step is :answer(_) | :dispute(_) => sentences.step(step)
    _ if gap.timing == :unknown => "The odometer jumped, with no movement on record."
    else => "Nobody was signed in."
  }
}

view UseChoice(edit use: Use) {
  <div class="segmented" role="group" aria-label="Count it as">
    <button aria-pressed={@use == :yard_move} on.click={@use = :yard_move}>"Yard move"</button>
    <button aria-pressed={@use == :driving} on.click={@use = :driving}>"Driving"</button>
  </div>
}

// Travel times are estimates and records can be wrong, so only another truck is a firm alibi.
view ProposeButton(gap: Leg, suspect: Suspect, use: Use) {
  live name = suspect.person.name
  live is_impossible = suspect.alibi is some(:at_the_wheel(_))
  live anyway = if suspect.alibi is none or @is_impossible { "" } else { " anyway" }

  <button
    class="primary"
    disabled={@is_impossible}
    on.click={await act(gap, :propose(Assignment { person: @name, use }))}
  >
    match use {
      :driving => "Propose {@name}{@anyway}"
      :yard_move => "Mark as {@name}'s yard move{@anyway}"
    }
  </button>
}

view NextButton(gap: Leg) {
  if next_to_explain(gap, desk.gaps) is some(index) {
    <button class="primary" on.click={router.push("/?gap={index + 1}")}>
      "Next gap"
      <Icon name={icons.arrow_right}/>
    </button>
  }
}

// The next gap that's unexplained, going round to the start if need be.
fn next_to_explain(current: Leg, gaps: [Leg]) -> Int? {
  here = try gaps.find_where(gap => gap.movement.is_same(current.movement))
  for step in 1..gaps.size {
    index = (here + step) % gaps.size
    if gaps[index].is_unexplained() { return index }
  }

  none
}
