// One gap: what the truck did, and who could have done it.
import ../desk
import ../rules/evidence
import ../rules/legs { Assignment, Leg, Use }
import ../words
import ./clues { CluesCard }
import ./impact { ImpactCard }
import ./lineup { LineupCard }

pub view GapDetail(gap: Leg) {
  var picked: Text? = none
  var use: Use = if gap.movement.stays_in_yard() { :yard_move } else { :driving }

  live found = evidence.lineup(desk.diaries, gap)
  live chosen = @picked else @found.candidates.first()?.person.name
  live suspect = (@found.candidates + @found.ruled_out).first_where(it => it.person.name == @chosen)

  <article class="gap">
    <header>
      <hgroup>
        <h1>"Who drove these {words.miles(gap.movement.miles())} miles?"</h1>
        <p class="facts">
          <strong>"Truck {gap.movement.truck}"</strong>
          <span>{words.when(gap)}</span>
          <span>{words.route(gap.movement)}</span>
        </p>
      </hgroup>
    </header>
    <LineupCard gap={gap} found={@found} use={@use} chosen={@chosen} on.choose={@picked = value}/>
    if @suspect is some(suspect) {
      <div class="pair">
        <CluesCard gap={gap} suspect={suspect}/>
        if gap.timing != :unknown {
          <ImpactCard gap={gap} assignment={Assignment { person: suspect.person.name, use: @use }}/>
        }
      </div>
    }
  </article>
}
