// The people who could have driven a gap, each with their records on the same stretch of time.
import avatar { Avatar }
import ../desk
import ../rules/evidence { Lineup, Suspect }
import ../rules/hours { Timesheet, timesheet_of }
import ../rules/legs { Assignment, Leg, Use }
import ../rules/spans { hour }
import ../rules/whereabouts { disagreement }
import ../sentences
import ./impact { VerdictBadge }
import ./strip { Block, KeyItem, Ruler, Strip, StripKey, frame_around }

const usually_shown = 4
const margin = 6 * hour

pub view LineupCard(gap: Leg, found: Lineup, use: Use, chosen: Text?, on.choose: Text) {
  var shows_all = false

  live rest = [
    (max(0, found.candidates.size - usually_shown), "more"),
    (found.ruled_out.size, "ruled out"),
  ]
    .filter(((count, _)) => count > 0)
    .map(((count, kind)) => "{count} {kind}")

  <section class="card lineup" aria-label="Who could have been there">
    <header>
      <h2>"Who could have been there " <small>"ranked by evidence alone"</small></h2>
      <StripKey>
        <KeyItem kind="sighting" label="Seen"/>
        <KeyItem kind="gap" label="This move"/>
      </StripKey>
    </header>
    <TruckLane gap={gap}/>
    if found.candidates.is_empty() {
      <p class="nobody">"The records put everyone somewhere else. Ask for an explanation."</p>
    }
    for place, suspect in found.candidates + found.ruled_out key suspect.person.name {
      if @shows_all and place == found.candidates.size { <h3 class="divider">"Ruled out"</h3> }
      is_leading = place < usually_shown and suspect.alibi is none
      if @shows_all or is_leading or suspect.person.name == chosen {
        <PersonLane
          gap={gap}
          suspect={suspect}
          use={use}
          chosen={chosen}
          on.choose={on.choose(value)}
        />
      }
    }
    if not @rest.is_empty() {
      <footer>
        <button class="link" aria-expanded={@shows_all} on.click={@shows_all = not @shows_all}>
          if @shows_all { "Show fewer" } else { "Show {@rest.join(" and ")}" }
        </button>
      </footer>
    }
  </section>
}

view TruckLane(gap: Leg) {
  live frame = frame_around(gap.span, margin)
  live other_legs = desk.company.ledger.legs.filter(leg => {
    leg.movement.truck == gap.movement.truck
      and leg.timing != :unknown
      and not leg.movement.is_same(gap.movement)
  })

  <div class="lane truck">
    <strong class="who">"Truck {gap.movement.truck}"</strong>
    <div class="when">
      <Ruler frame={@frame}/>
      <Strip frame={@frame} sheet={Timesheet(@other_legs.map(leg => leg.span), [])}>
        <Block
          frame={@frame}
          span={gap.span}
          kind={if gap.timing == :unknown { "sometime" } else { "gap" }}
        />
      </Strip>
    </div>
  </div>
}

view PersonLane(gap: Leg, suspect: Suspect, use: Use, chosen: Text?, on.choose: Text) {
  live name = suspect.person.name
  live frame = frame_around(gap.span, margin)
  live diary = desk.diary_of(@name).without(gap)
  live sheet = timesheet_of(@diary)
  live has_disputed = not gap.is_driven_by(@name)
    and desk.entries_for(gap).any(entry => entry.step is :dispute(it) and it.person == @name)

  <label class="lane person" class.candidate={suspect.alibi is none}>
    <span class="who">
      <input
        type="radio"
        name="suspect"
        aria-label={@name}
        checked={chosen == @name}
        on.change={on.choose(@name)}
      />
      <Avatar name={@name} class="wide-only"/>
      <span>
        <strong>{@name}</strong> <small>
          {suspect.person.role.name} if @has_disputed { <b class="warning">", disputes it"</b> }
        </small>
        if suspect.alibi is none and disagreement(@diary, gap) is not none {
          <small><b class="warning">"Records disagree"</b></small>
        }
      </span>
    </span>
    <span class="when">
      <Strip frame={@frame} sheet={@sheet}>
        <Block frame={@frame} span={gap.span} kind="shadow"/>
        for i, stay in @diary.stays if stay.kind == :sighting key i {
          <Block frame={@frame} span={stay.span} kind="sighting"/>
        }
      </Strip>
    </span>
    if suspect.alibi is some(alibi) {
      <small class="alibi">{sentences.alibi(alibi, gap)}</small>
    } else {
      <span class="points">
        <small>{sentences.strength(suspect.points())} " " <b>"{suspect.points()}"</b></small>
        <span class="gauge"><span style.width="{min(100, suspect.points())}%"></span></span>
      </span>
      if gap.timing != :unknown {
        effect = desk.effect_of(gap, Assignment { person: @name, use })
        <VerdictBadge verdict={effect.verdict(gap, @diary)}/>
      }
    }
  </label>
}
