// A slip for each person, with the corrections to confirm and the questions to answer.
import avatar { Avatar }
import icons { Icon }
import ../desk
import ../rules/fleet { Person }
import ../rules/legs { Assignment, Leg, Message }
import ../words
import ./acting { act }
import ./impact { Impact, SpeedWarning }
import ./prompts { AnswerDialog, DisputeDialog }

fn concerns(gap: Leg, name: Str) -> Bool {
  gap.is_driven_by(name) or (gap.status is :asked(question) and question.person == name)
}

pub view Corrections() {
  var chosen = ""

  // Undo or another tab may take away the name that was chosen.
  live only = if desk.company.people.any(person => person.name == @chosen) { @chosen } else { "" }
  live people =
    desk.company.people.filter(person => desk.gaps.any(gap => concerns(gap, person.name)))

  <main class="flow">
    <header>
      <hgroup>
        <h1>"Corrections"</h1>
        <p>"Hand the screen to each person, or print their slip. Nothing is sent from here."</p>
      </hgroup>
      <div class="row screen-only">
        <select aria-label="Whose slip" value={@only} on.change={@chosen = value}>
          <option value="">"Everyone"</option>
          for person in desk.company.people { <option value={person.name}>{person.name}</option> }
        </select>
        <button on.click={Window.print()}><Icon name={icons.printer}/>"Print"</button>
      </div>
    </header>
    shown = @people.filter(person => @only.is_empty() or person.name == @only)
    for person in shown { <Slip person={person}/> }
    if shown.is_empty() {
      <div class="empty">
        <Icon name={icons.clipboard_check}/>
        <p>"There's nothing to confirm. Propose a driver or ask a question, and it shows here."</p>
        <a class="button" href="/">"Go to the queue"</a>
      </div>
    }
  </main>
}

view Slip(person: Person) {
  <section class="card slip" aria-label={person.name} tabindex="-1">
    <h2><Avatar name={person.name} aria-hidden="true"/><span>{person.name}</span></h2>
    for gap in desk.gaps if concerns(gap, person.name) key gap.movement.id() {
      if gap.status is :asked(question) {
        <QuestionItem gap={gap} question={question}/>
      } else if gap.assignment() is some(assignment) {
        <Correction gap={gap} assignment={assignment}/>
      }
    }
    <p class="signature">"Signed and dated"</p>
  </section>
}

view Facts(gap: Leg) {
  index = desk.gaps.find_where(it => it.movement.is_same(gap.movement)) else return

  <p class="muted facts">
    <a href="/?gap={index + 1}">
      "Truck {gap.movement.truck}, {words.miles(gap.movement.miles())} miles"
    </a>
    <span>{words.when(gap)}</span>
    <span>{words.route(gap.movement)}</span>
  </p>
}

view Correction(gap: Leg, assignment: Assignment) {
  var is_disputing = false

  live what = "truck {gap.movement.truck} on {words.moment(gap.span.from)}"

  <article class="item">
    <div class="stack">
      <h3>
        match assignment.use {
          :driving => "Add {words.length(gap.span.minutes())} of driving"
          :yard_move => "Add a {words.length(gap.span.minutes())} yard move"
        }
      </h3>
      <Facts gap={gap}/>
      <SpeedWarning gap={gap}/>
      if gap.status is :confirmed(_) {
        <p class="status success">"Confirmed"</p>
      } else {
        <div class="row screen-only">
          <button
            class="primary"
            aria-label="Confirm {@what}"
            on.click={await act(gap, :confirm(assignment))}
          >
            "Confirm"
          </button>
          <button aria-label="Dispute {@what}" on.click={@is_disputing = true}>"Dispute"</button>
        </div>
        <p class="paper-only">"☐ I confirm this    ☐ I dispute it, because:"</p>
      }
    </div>
    <div class="stack effect"><Impact gap={gap} assignment={assignment}/></div>
    if @is_disputing {
      <DisputeDialog gap={gap} person={assignment.person} on.close={@is_disputing = false}/>
    }
  </article>
}

view QuestionItem(gap: Leg, question: Message) {
  var is_answering = false

  <article class="item">
    <div class="stack">
      <h3>"Please explain"</h3>
      <Facts gap={gap}/>
      <div class="row screen-only">
        <button
          aria-label="Answer about truck {gap.movement.truck} on {words.moment(gap.span.from)}"
          on.click={@is_answering = true}
        >
          "Answer"
        </button>
      </div>
    </div>
    <blockquote>{question.text}</blockquote>
    if @is_answering {
      <AnswerDialog gap={gap} question={question} on.close={@is_answering = false}/>
    }
  </article>
}
