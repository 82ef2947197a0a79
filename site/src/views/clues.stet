// Why one person is where they are in the ranking.
import ../desk
import ../rules/evidence { Suspect }
import ../rules/legs { Leg }
import ../rules/whereabouts { Fix, Side, disagreement }
import ../sentences
import ./map { RouteMap }

pub view CluesCard(gap: Leg, suspect: Suspect) {
  <section class="card evidence">
    <h2>"The evidence for {suspect.person.name}"</h2>
    if suspect.alibi is some(alibi) {
      <p class="alert warning">"Ruled out. {sentences.alibi(alibi, gap)}."</p>
    } else {
      <ul class="clues">
        for place, clue in suspect.clues key place {
          <li>{sentences.clue(clue, gap)} " " <b>"+{clue.points()}"</b></li>
        }
        for place, (fix, side) in other_fixes(suspect, gap) key place {
          <li class="muted">{sentences.fix(fix, side, gap)}</li>
        }
        if disagreement(desk.diary_of(suspect.person.name), gap) is some(fix) {
          <li>
            <span>{sentences.fix(fix, fix.side_of(gap.span), gap)}</span> " "
            <strong class="warning">"Out of reach"</strong>
          </li>
        }
        if suspect.clues.is_empty() {
          <li class="muted">"Nothing ties them to this truck, and nothing rules them out."</li>
        }
      </ul>
    }
    <RouteMap movement={gap.movement} trail={suspect.trail}/>
  </section>
}

// The records that earned no points. Those before and after show that there was time to get there,
// and a sighting in between is somewhere that the truck can't have been.
fn other_fixes(suspect: Suspect, gap: Leg) -> List<(Fix, Side)> {
  var found = List<(Fix, Side)>()
  if suspect.trail.before is some(fix) and not suspect.clues.any(it => it is :there_before(_, _)) {
    found.push((fix, :before))
  }

  if gap.timing != :unknown and not suspect.clues.any(it => it is :seen_on_the_way(_)) {
    sightings = suspect.trail.during.filter(fix => fix.event == :seen)
    found.extend(sightings.map(fix => (fix, Side.during)))
  }

  if suspect.trail.after is some(fix) and not suspect.clues.any(it => it is :there_after(_, _)) {
    found.push((fix, :after))
  }

  found
}
