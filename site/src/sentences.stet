// Puts the evidence, the effects and the clerk's steps into words.
import ./rules/effects { Effect }
import ./rules/evidence { Clue }
import ./rules/legs { Assignment, Leg }
import ./rules/renaming { Renaming }
import ./rules/spans { Minute, clock }
import ./rules/steps { Step }
import ./rules/whereabouts { Alibi, Fix, Side }
import ./words

pub table strength(points: Int) -> Str {
  ..=0    => "No evidence"
  1..=29  => "Weak"
  30..=59 => "Some"
  else    => "Strong"
}

pub fn fix(found: Fix, side: Side, gap: Leg) -> Text {
  event = match found.event {
    :started(truck) => "Set off in truck {truck} from"
    :stopped(truck) => "Stopped in truck {truck} at"
    :clocked_in => "Went on duty at"
    :clocked_out => "Went off duty at"
    :seen => "Seen at"
  }

  "{event} {found.place.name}, {offset(found, side, gap)}"
}

// How long before or after the gap a fix was.
fn offset(found: Fix, side: Side, gap: Leg) -> Text {
  match side {
    :before => "{how_long(gap.span.from - found.at)} before"
    :during => "at {clock(found.at)}"
    :after => "{how_long(found.at - gap.span.to)} after"
  }
}

fn how_long(minutes: Int) -> Text {
  if minutes == 0 { "just" } else { words.length(minutes) }
}

pub fn clue(found: Clue, gap: Leg) -> Text {
  match found {
    :on_duty_there(place) | :on_duty_at_one_end(place) => "On duty at {place.name} at the time"
    :on_duty_meanwhile(place) => "On duty at {place.name} for part of that time"
    :there_before(it, _) => fix(it, :before, gap)
    :seen_on_the_way(it) => fix(it, :during, gap)
    :there_after(it, _) => fix(it, :after, gap)
    :drove_it_before => "Was the last to drive truck {gap.movement.truck}"
    :drove_it_next => "Was the next to drive truck {gap.movement.truck}"
  }
}

pub fn alibi(found: Alibi, gap: Leg) -> Text {
  match found {
    :at_the_wheel(leg) => {
      how = if leg.status is :proposed(_) { "Proposed for" } else { "Driving" }
      "{how} truck {leg.movement.truck}, {clock(leg.span.from)}–{clock(leg.span.to)}"
    }
    :on_duty_elsewhere(place) => "On duty at {place.name} at the time"
    :too_far(it) => "Too far away: {it.place.name}, {offset(it, it.side_of(gap.span), gap)}"
    :never_free => "Never free and near enough for long enough"
  }
}

pub fn rest(effect: Effect, full_rest: Int) -> Text {
  match effect.rest {
    :already_on_duty => "Already on duty at the time, so no rest is lost."
    :open_ended =>
      "No work is on record on one side of this move, so the rest around it can't be measured."
    :cut(before, after) => {
      falls = "falls from {words.length(before)} to {words.length(after)}"
      if effect.loses_full_rest {
        "Rest {falls}. That's under {words.length(full_rest)}, so the shifts on either side count as one."
      } else if before >= full_rest {
        "Rest {falls}, which is still a full rest."
      } else {
        "A break in the shift {falls}. No full rest is lost."
      }
    }
  }
}

pub fn records_begin(first: Minute) -> Text {
  "Records begin {words.moment(first)}. Earlier work isn't counted."
}

pub fn assignment(made: Assignment) -> Text {
  match made.use {
    :driving => "{made.person}'s driving"
    :yard_move => "{made.person}'s yard move"
  }
}

pub fn rename(change: Renaming) -> Text { "Renamed {change.from} to {change.to}." }

pub fn step(taken: Step) -> Text {
  match taken {
    :propose(made) => "Proposed as {assignment(made)}."
    :confirm(made) => "{made.person} confirmed it."
    :dispute(dispute) => "{dispute.person} disputed it: “{dispute.reason}”"
    :ask(question) => "Asked {question.person}: “{question.text}”"
    :answer(reply) => "{reply.person} answered: “{reply.text}”"
    :enter_times(span) => "Times entered as {words.period(span)}."
    :reopen => "Put back in the queue."
  }
}
