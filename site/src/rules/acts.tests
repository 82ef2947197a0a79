// Generated journals, made of what a clerk might do about a fleet's gaps.
import ./fleet { Fleet }
import ./journal { Entry }
import ./legs { Assignment, Message, Use }
import ./spans { Span }
import ./steps { Dispute, Step }
import ./worlds { Worker }

pub type Deed = propose | confirm | dispute | ask | answer | enter_times | reopen

// The words that are typed have the person's name in them, which a rename has to leave alone.
pub fn step_for(deed: Deed, made: Assignment, times: Span) -> Step {
  person = made.person
  match deed {
    :propose => :propose(made)
    :confirm => :confirm(made)
    :dispute => :dispute(Dispute { person, reason: "{person} was at lunch" })
    :ask => :ask(Message { person, text: "Was it {person}?" })
    :answer => :answer(Message { person, text: "Not {person}" })
    :enter_times => :enter_times(times)
    :reopen => :reopen
  }
}

// `gap` counts round the fleet's gaps, and `use` matters only for one that could be a yard move.
pub data Act { gap: u8, deed: Deed, who: Worker, use: Use = :driving }
pub type Acts = List<Act> where it.size <= 40

// The entries that these acts would leave, at times that are so far `apart`. A confirmation or a
// dispute is by whoever has the gap, and a jump is given its whole interval. An act that the rules
// refuse is passed over.
pub fn journal_of(take company: Fleet, acts: [Act], apart: Duration = 0s) -> List<Entry> {
  var entries = List<Entry>()
  for at, act in acts {
    gaps = company.ledger.legs.filter(leg => leg.is_gap())
    if gaps.is_empty() { break }
    gap = gaps[Int(act.gap) % gaps.size]
    use = if gap.movement.stays_in_yard() { act.use } else { Use.driving }
    made = gap.assignment() else Assignment { person: act.who.name, use }
    step = step_for(act.deed, made, gap.span)
    index = company.ledger.legs.find(gap) else panic("a gap isn't a leg")
    company.ledger.apply(index, step) catch _ { continue }
    entries.push(Entry { gap: gap.movement.id(), step, at: Clock.now() + apart * at })
  }

  entries
}
