// The queue of gaps, with one of them open beside it.
import icons { Icon }
import ../desk
import ../rules/evidence
import ../rules/fleet { Diary }
import ../rules/legs { Leg }
import ../rules/steps { Step }
import ../rules/tally { Tally, share_of }
import ../words
import ./gap { GapDetail }
import ./mile_bar { MileBar }

// `asked_for` is the number of the gap in the address. With none, a phone shows just the list.
pub view Queue(asked_for: Int?) {
  // This isn't live, or the page would move on before she had seen what her decision did.
  var first_to_explain = (desk.gaps.find_where(gap => gap.is_unexplained()) else 0) + 1

  live number = (asked_for else @first_to_explain).clamp(1, max(1, desk.gaps.size))

  task keep_in_view {
    restart on @number

    if desk.gaps.get(@number - 1) is some(gap) { Window.reveal_row("gaps", gap.movement.id()) }
  }

  <main class="queue" class.has-gap={asked_for is not none}>
    <section class="side" aria-label="Gaps">
      <Progress/>
      <ol class="gaps" id="gaps">
        for index, gap in desk.gaps key gap.movement.id() row_height 78 {
          <GapRow gap={gap} number={index + 1} is_open={index + 1 == @number}/>
        }
      </ol>
    </section>
    <div class="detail" key={@number}>
      <a class="back" href="/"><Icon name={icons.arrow_left}/>"All gaps"</a>
      if desk.gaps.get(@number - 1) is some(gap) {
        <GapDetail key={gap.movement.id()} gap={gap}/>
      } else {
        <p class="empty">"There are no gaps. Someone was signed in for every mile."</p>
      }
    </div>
  </main>
}

view Progress() {
  live miles = tally.for_fleet(desk.company.ledger)
  live left = desk.gaps.count(gap => gap.is_unexplained())

  <header class="progress">
    if @left == 0 {
      <p><strong>"Every mile"</strong> " is assigned"</p>
    } else {
      <p>
        <strong>{words.miles(@miles.unexplained)}</strong>
        " miles unexplained, in {@left.with_noun("gap", "gaps")}"
      </p>
    }
    <MileBar miles={Tally { ..@miles, signed_in: 0 }}/>
    if desk.upload is none {
      <small class="muted">
        "This is a sample fleet. " <a href="/?screen=records">"Use your own"</a>
      </small>
    }
  </header>
}

view GapRow(gap: Leg, number: Int, is_open: Bool) {
  <li data-share={share_of(gap.status).name}>
    <a href="/?gap={number}" aria-current={if is_open { "true" }}>
      <strong>"Truck {gap.movement.truck}"</strong>
      <b>"{words.miles(gap.movement.miles())} mi"</b>
      <small>{words.moment(gap.span.from)}</small>
      <small class="standing">
        {standing(gap, desk.diaries, desk.entries_for(gap).last()?.step)}
      </small>
    </a>
  </li>
}

fn standing(gap: Leg, diaries: [Diary], latest: Step?) -> Text {
  match gap.status {
    :open if latest is some(:dispute(dispute)) => "Disputed by {dispute.person}"
    :open if latest is some(:answer(reply)) => "Answered by {reply.person}"
    :open if gap.timing == :unknown => "Odometer jumped"
    :open => likeliest(evidence.lineup(diaries, gap).candidates)
    :asked(question) => "Asked {question.person}"
    :proposed(assignment) => "Proposed: {assignment.person}"
    :confirmed(assignment) => "Confirmed by {assignment.person}"
    :signed_in(person) => person
  }
}

fn likeliest(candidates: [evidence.Suspect]) -> Text {
  first = candidates.first() else return "Nobody could reach it"
  if first.points() == 0 { return "No evidence" }
  tied = candidates.count(suspect => suspect.points() == first.points())
  if tied > 1 { "{tied} equally likely" } else { "Likeliest: {first.person.name}" }
}
