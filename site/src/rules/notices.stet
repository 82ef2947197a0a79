// The corrections to look at again, because an add or a rename changed their person's verdict.
import json { Json }
import ./effects
import ./evidence
import ./fleet { Fleet }
import ./hours { Verdict, timesheet_of }
import ./journal { Entry }
import ./legs { Assignment, Leg }
import ./limits { Limits }
import ./logbooks { Logbook }
import ./renaming { Renaming }

// What a gap's ranking shows beside a person.
pub type Finding = ruled_out | candidate(Verdict)
pub Finding is Json

pub fn Finding.label(self) -> Str {
  match self {
    :ruled_out => "Ruled out"
    :candidate(verdict) => verdict.label
  }
}

// `gap` is the id of a movement, as in the journal.
pub data Notice { gap: Text, person: Text, was: Finding, now: Finding }
pub Notice is Json

pub fn Notice.is_about(self, gap: Leg) -> Bool {
  gap.is_gap() and gap.is_driven_by(@person) and gap.movement.id() == @gap
}

// The notices that stand once an add has turned `older` into `newer`. Both have their decisions.
pub fn after_add(notices: [Notice], older: Fleet, newer: Fleet, limits: Limits) -> List<Notice> {
  // No line is left for someone who's off its gap, and none is made for a verdict that's as it was.
  claim every notice in result { is_named_for(notice.person, notice.gap, newer.ledger.legs) }
  claim every notice in result { notices.has(notice) or notice.was != notice.now }

  compare(notices, findings(older, limits), newer, limits)
}

// The same for a rename, in which each line and each earlier verdict follows its person.
pub fn after_rename(
  notices: [Notice],
  change: Renaming,
  older: Fleet,
  newer: Fleet,
  limits: Limits,
) -> List<Notice> {
  // No line is made for someone who's off its gap, or passed on to them.
  claim every notice in result {
    notices.has(notice) or is_named_for(notice.person, notice.gap, newer.ledger.legs)
  }

  // Judging every correction again takes seconds, and most people's diaries are as they were.
  settled = newer.people.filter(it => older.diary(it) == newer.diary(it)).map(it => it.name)
  earlier = findings(leaving_out(settled, older), limits)
    .map(it => Judged { ..it, person: change.name(it.person) })

  followed = notices.map(it => Notice { ..it, person: change.name(it.person) })
  notices.filter(it => settled.has(it.person))
    + compare(followed, earlier, leaving_out(settled, newer), limits)
}

fn leaving_out(names: [Text], company: Fleet) -> Fleet {
  Fleet { ..company, people: company.people.filter(person => not names.has(person.name)) }
}

fn compare(notices: [Notice], earlier: [Judged], newer: Fleet, limits: Limits) -> List<Notice> {
  findings(newer, limits).filter_map(now => {
    was = try earlier.first_where(it => it.gap == now.gap and it.person == now.person)
    if was.finding == now.finding {
      return notices.first_where(it => it.gap == now.gap and it.person == now.person)
    }

    Notice { gap: now.gap, person: now.person, was: was.finding, now: now.finding }
  })
}

// Any step on a correction but confirming it takes its person off the gap.
pub fn after_step(notices: [Notice], entry: Entry) -> List<Notice> {
  notices.filter(it => it.gap != entry.gap or entry.step is :confirm(_))
}

data Judged { gap: Text, person: Text, finding: Finding }

// One for each proposal and confirmation.
fn findings(company: Fleet, limits: Limits) -> List<Judged> {
  claim every it in result { is_named_for(it.person, it.gap, company.ledger.legs) }

  var found = List<Judged>()
  for person in company.people {
    invariant every it in found { is_named_for(it.person, it.gap, company.ledger.legs) }

    logbook = Logbook(company.diary(person), limits)
    for gap in logbook.diary.legs {
      invariant every it in found { is_named_for(it.person, it.gap, company.ledger.legs) }

      if not gap.is_gap() { continue }
      found.push(Judged {
        gap: gap.movement.id(),
        person: person.name,
        finding: finding(logbook, gap, limits),
      })
    }
  }

  found
}

spec fn is_named_for(person: Str, gap: Str, legs: [Leg]) -> Bool {
  any leg in legs {
    leg.is_gap()
      and leg.is_driven_by(person)
      and leg.movement.id() returns _
      and leg.movement.id() == gap
  }
}

fn finding(logbook: Logbook, gap: Leg, limits: Limits) -> Finding {
  others = logbook.around(gap)
  if evidence.lineup([others], gap).candidates.is_empty() { return :ruled_out }
  made = gap.assignment() else panic("a diary has a gap that's nobody's")
  :candidate(effects.effect(timesheet_of(others), gap.span, made.use, limits).verdict(gap, others))
}
