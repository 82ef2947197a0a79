// One gap: what the truck did, who could have done it, and what to do about it.
import ../desk
import ../rules/evidence
import ../rules/legs { Assignment, Leg, Use }
import ../words
import ./clues { CluesCard }
import ./decision { DecisionBar }
import ./impact { ImpactCard, SpeedWarning }
import ./lineup { LineupCard }
import ./story { Story }

pub view GapDetail(gap: Leg) {
  var picked: Text? = none
  var wanted_use = usual_use(gap)

  live use = gap.assignment()?.use else @wanted_use
  live found = evidence.lineup(desk.diaries, gap)
  live everyone = @found.candidates + @found.ruled_out
  live wanted = @picked else gap.assignment()?.person
  live suspect =
    @everyone.first_where(it => it.person.name == @wanted) else @found.candidates.first()

  <article class="gap">
    <Heading gap={gap}/>
    <SpeedWarning gap={gap}/>
    <LineupCard
      gap={gap}
      found={@found}
      use={@use}
      chosen={@suspect?.person.name}
      on.choose={@picked = value}
    />
    if @suspect is some(suspect) {
      <div class="pair">
        <CluesCard gap={gap} suspect={suspect}/>
        if gap.timing != :unknown {
          <ImpactCard gap={gap} assignment={Assignment { person: suspect.person.name, use: @use }}/>
        } else {
          <JumpCard gap={gap}/>
        }
      </div>
    }
    <Story gap={gap}/>
    <DecisionBar gap={gap} suspect={@suspect} use={edit @wanted_use}/>
  </article>
}

fn usual_use(gap: Leg) -> Use {
  if gap.movement.stays_in_yard() { :yard_move } else { :driving }
}

view Heading(gap: Leg) {
  <hgroup>
    <h1>"Who drove these {words.miles(gap.movement.miles())} miles?"</h1>
    <p class="facts">
      <strong>"Truck {gap.movement.truck}"</strong>
      <span>{words.when(gap)}</span>
      <span>{words.route(gap.movement)}</span>
    </p>
  </hgroup>
}

view JumpCard(gap: Leg) {
  <section class="card">
    <h2>"The odometer jumped"</h2>
    <p>
      "Truck {gap.movement.truck} was left at {words.miles(gap.movement.start_reading)} miles, "
      "and next set off at {words.miles(gap.movement.end_reading)}. "
      "Its tracker recorded nothing in the {words.length(gap.span.minutes())} between."
    </p>
    <p>
      "What this does to anyone's rest depends on when it moved. Ask around, and then enter the times."
    </p>
  </section>
}
