// The dialogs in which the clerk writes something down about a gap.
import widgets/dialog
import ../desk
import ../rules/legs { Leg, Message }
import ../rules/spans { Minute, Span, clock, date_of, read_minute }
import ../rules/steps { Dispute, Step }
import ../words
import ./acting { attempt }

// `step` is none while the form is incomplete, and `missing` then says what it needs. The dialog
// stays open if the step is refused, so that nothing typed is lost.
view StepDialog(
  gap: Leg,
  title: Str,
  accept: Str,
  step: Step?,
  missing: Str,
  children: view(),
  on.close,
) {
  var problem: Text? = none

  fn submit() {
    @problem = if step is some(ready) { await attempt(gap, ready) } else { missing }
    if @problem is none { await on.close() }
  }

  <dialog.AlertDialog aria-label={title} on.close={on.close()}>
    <form on.submit={await submit()}>
      <h2>{title}</h2>
      children()
      if @problem is some(message) { <p class="alert danger" role="alert">{message}</p> }
      <footer>
        <button type="button" on.click={on.close()}>"Cancel"</button>
        <button class="primary">{accept}</button>
      </footer>
    </form>
  </dialog.AlertDialog>
}

pub view AskDialog(gap: Leg, suggested: Text?, on.close) {
  var person = suggested else ""
  var text = usual_question(gap)

  live step: Step? = if @person.is_empty() or @text.is_blank() {
    none
  } else {
    :ask(Message { person: @person, text: @text.trim() })
  }

  <StepDialog
    gap={gap}
    title="Ask for an explanation"
    accept="Save the question"
    step={@step}
    missing="Choose a person, and write a question."
    on.close={on.close()}
  >
    <label>
      "Who to ask"
      <select value={edit @person}>
        <option value="">"Choose someone"</option>
        for each in desk.company.people { <option value={each.name}>{each.name}</option> }
      </select>
    </label>
    <label>"Question" <textarea value={edit @text}></textarea></label>
    <p class="muted">"It goes on their slip under Corrections. The miles stay unexplained."</p>
  </StepDialog>
}

fn usual_question(gap: Leg) -> Text {
  movement = gap.movement
  "Truck {movement.truck} went {words.miles(movement.miles())} miles with nobody signed in. Do you know who moved it, and why?"
}

pub view AnswerDialog(gap: Leg, question: Message, on.close) {
  var text = ""

  live step: Step? = if @text.is_blank() {
    none
  } else {
    :answer(Message { ..question, text: @text.trim() })
  }

  <StepDialog
    gap={gap}
    title="{question.person}'s answer"
    accept="Save the answer"
    step={@step}
    missing="Write down what they said."
    on.close={on.close()}
  >
    <blockquote>{question.text}</blockquote>
    <label>"What they said" <textarea value={edit @text}></textarea></label>
  </StepDialog>
}

pub view DisputeDialog(gap: Leg, person: Str, on.close) {
  var reason = ""

  live step: Step? = if @reason.is_blank() {
    none
  } else {
    :dispute(Dispute { person, reason: @reason.trim() })
  }

  <StepDialog
    gap={gap}
    title="{person} disputes this"
    accept="Save the dispute"
    step={@step}
    missing="Give a reason."
    on.close={on.close()}
  >
    <label>"Reason" <textarea value={edit @reason}></textarea></label>
    <p class="muted">"The miles go back in the queue as unexplained."</p>
  </StepDialog>
}

pub view TimesDialog(gap: Leg, on.close) {
  var from = field_text(gap.span.from)
  var to = field_text(gap.span.to)

  live step = times_step(@from, @to)

  <StepDialog
    gap={gap}
    title="When did truck {gap.movement.truck} move?"
    accept="Save the times"
    step={@step}
    missing="Give both times, with the start first."
    on.close={on.close()}
  >
    <p class="muted">"It was sometime from {words.period(gap.movement.span)}."</p>
    <label>"Started" <input type="datetime-local" value={edit @from}/></label>
    <label>"Stopped" <input type="datetime-local" value={edit @to}/></label>
  </StepDialog>
}

fn field_text(minute: Minute) -> Text { "{date_of(minute)}T{clock(minute)}" }

fn times_step(from_text: Str, to_text: Str) -> Step? {
  (from, to) = (try read_minute(from_text), try read_minute(to_text))
  if from <= to { :enter_times(Span { from, to }) } else { none }
}
