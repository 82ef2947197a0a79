// The corrections to look at again, because added records changed their person's verdict.
import json { Json }
import ./effects
import ./evidence
import ./fleet { Diary, Fleet }
import ./hours { Verdict, timesheet_of }
import ./journal { Entry }
import ./legs { Assignment, Leg }
import ./limits { Limits }

// What a gap's ranking shows beside a person.
pub type Finding = ruled_out | candidate(Verdict)
pub Finding is Json

pub fn Finding.label(self) -> Str {
  match self {
    :ruled_out => "Ruled out"
    :candidate(verdict) => verdict.label
  }
}

// `gap` is the id of a movement, as in the journal.
pub data Notice { gap: Text, person: Text, was: Finding, now: Finding }
pub Notice is Json

pub fn Notice.is_about(self, gap: Leg) -> Bool {
  gap.is_gap() and gap.is_driven_by(@person) and gap.movement.id() == @gap
}

// The notices that stand once an add has turned `older` into `newer`. Both have their decisions.
pub fn after_add(notices: [Notice], older: Fleet, newer: Fleet, limits: Limits) -> List<Notice> {
  earlier = findings(older, limits)
  findings(newer, limits).filter_map(now => {
    was = try earlier.first_where(it => it.gap == now.gap and it.person == now.person)
    if was.finding == now.finding {
      return notices.first_where(it => it.gap == now.gap and it.person == now.person)
    }

    Notice { gap: now.gap, person: now.person, was: was.finding, now: now.finding }
  })
}

// Any step on a correction but confirming it takes its person off the gap.
pub fn after_step(notices: [Notice], entry: Entry) -> List<Notice> {
  notices.filter(it => it.gap != entry.gap or entry.step is :confirm(_))
}

data Judged { gap: Text, person: Text, finding: Finding }

// One for each proposal and confirmation.
fn findings(company: Fleet, limits: Limits) -> List<Judged> {
  company.diaries().flat_map(diary => {
    diary.legs.filter(leg => leg.is_gap()).map(gap => Judged {
      gap: gap.movement.id(),
      person: diary.person.name,
      finding: finding(diary, gap, limits),
    })
  })
}

fn finding(diary: Diary, gap: Leg, limits: Limits) -> Finding {
  if evidence.lineup([diary], gap).candidates.is_empty() { return :ruled_out }
  made = gap.assignment() else panic("a diary has a gap that's nobody's")
  others = diary.without(gap)
  :candidate(effects.effect(timesheet_of(others), gap.span, made.use, limits).verdict(gap, others))
}
