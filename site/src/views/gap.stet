// One gap: what the truck did, and who could have done it.
import ../desk
import ../rules/evidence
import ../rules/legs { Leg }
import ../words
import ./clues { CluesCard }
import ./lineup { LineupCard }

pub view GapDetail(gap: Leg) {
  var picked: Text? = none

  live found = evidence.lineup(desk.diaries, gap)
  live chosen = @picked else @found.candidates.first()?.person.name
  live suspect = (@found.candidates + @found.ruled_out).first_where(it => it.person.name == @chosen)

  <article class="gap">
    <header>
      <hgroup>
        <h1>"Who drove these {words.miles(gap.movement.miles())} miles?"</h1>
        <p class="facts">
          <strong>"Truck {gap.movement.truck}"</strong>
          <span>{words.when(gap)}</span>
          <span>{words.route(gap.movement)}</span>
        </p>
      </hgroup>
    </header>
    <LineupCard gap={gap} found={@found} chosen={@chosen} on.choose={@picked = value}/>
    if @suspect is some(suspect) {
      <div class="pair">
        <CluesCard gap={gap} suspect={suspect}/>
      </div>
    }
  </article>
}
