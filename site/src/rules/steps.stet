// What can be done about a gap, and in what order.
import json { Json }
import ./legs { Assignment, Leg, Miles, Movement, Message, Status }
import ./spans { Span }

// Times that the clerk enters can't squeeze miles into fewer minutes than this speed allows.
pub const top_mph = 80

// Readings and times are never exact, so a gap may have this many miles more than that speed
// allows.
const spare_miles: Miles = 3.0

pub data Dispute { person: Text, reason: Text }
pub Dispute is Json

pub type Step =
  | propose(Assignment)
  | confirm(Assignment)
  | dispute(Dispute)
  | ask(Message)
  | answer(Message)
  | enter_times(Span)
  | reopen

pub Step is Json

pub type Objection = out_of_turn | needs_times | not_a_yard_move | outside_readings | too_fast

// The leg as it would be after a step. Whether its driver is free is for the ledger to say.
pub fn after_step(leg: Leg, step: Step) -> Leg {
  claim if succeeds { identical(result.movement, leg.movement) }

  // No step touches a leg that someone was signed in for, or makes it look as if they were.
  claim if succeeds { leg.is_gap() and result.is_gap() }

  // Nothing is confirmed but the very correction that was proposed.
  claim if succeeds and result.status is :confirmed(assignment) {
    leg.status == :proposed(assignment) and step == :confirm(assignment) and result.span == leg.span
  }

  if step is :enter_times(span) { return with_times(leg, span) }
  Leg { ..leg, status: next_status(leg, step) }
}

fn next_status(leg: Leg, step: Step) -> Status {
  match (leg.status, step) {
    (:open | :asked(_), :propose(assignment)) => {
      if leg.timing == :unknown { fail Objection.needs_times }
      if assignment.use == :yard_move and not leg.movement.stays_in_yard() {
        fail Objection.not_a_yard_move
      }

      :proposed(assignment)
    }
    (:proposed(proposal), :confirm(assignment)) if assignment == proposal => :confirmed(proposal)
    (:proposed(proposal), :dispute(dispute)) if dispute.person == proposal.person => :open
    (:open, :ask(question)) => :asked(question)
    (:asked(question), :answer(reply)) if reply.person == question.person => :open
    (:asked(_) | :proposed(_) | :confirmed(_), :reopen) => :open
    else => fail Objection.out_of_turn
  }
}

fn with_times(leg: Leg, span: Span) -> Leg {
  if leg.timing == :tracked or not leg.is_unexplained() { fail Objection.out_of_turn }
  if not leg.movement.span.covers(span) { fail Objection.outside_readings }
  if span.minutes() < least_minutes(leg.movement) { fail Objection.too_fast }
  Leg { ..leg, span, timing: :entered }
}

// Times fall between the readings, and either imply at most 80 mph or take up the whole interval.
pub spec fn is_believable(span: Span, movement: Movement) -> Bool {
  tenths = movement.end_reading.units - movement.start_reading.units
  movement.span.from <= span.from
    and span.to <= movement.span.to
    and (tenths * 60 <= 800 * (span.to - span.from) or span == movement.span)
}

// The least time that a movement can have taken. The whole time between its readings is always
// enough, or a faulty odometer would leave miles that could never be assigned.
pub fn least_minutes(movement: Movement) -> Int {
  claim every span: Span {
    is_believable(span, movement) == (movement.span.covers(span) and span.minutes() >= result)
  }

  tenths = movement.miles().units
  min((tenths * 60).ceil_div(top_mph * 10), movement.span.minutes())
}

// Whether a gap has miles that can't have been driven in all the time between its readings.
pub fn is_too_fast(leg: Leg) -> Bool {
  tenths = leg.movement.miles().units - spare_miles.units
  leg.is_gap() and tenths * 60 > top_mph * 10 * leg.movement.span.minutes()
}
