part of evidence

// A truck's legs follow one another, so the nearest in the ledger is also the nearest in time.
proof fn last_is_nearest(book: Ledger, all_legs: [Leg], at: Size, suspect: Suspect) {
  require at < book.legs.size, are_driven_legs(all_legs, book)

  spec gap = book.legs[at]

  require has_due_clue(suspect, :earlier, all_legs, gap)

  claim has_clue_for(
    suspect,
    :drove_it_before,
    book.legs[..at].last_where(leg => is_on_record(leg, gap)),
  )

  if book.legs[..at].last_where(leg => is_on_record(leg, gap)) is some(last) {
    prove is_nearest(last, :earlier, all_legs, gap)
  }
}

proof fn next_is_nearest(book: Ledger, all_legs: [Leg], at: Size, suspect: Suspect) {
  require at < book.legs.size, are_driven_legs(all_legs, book)

  spec gap = book.legs[at]

  require has_due_clue(suspect, :later, all_legs, gap)

  claim has_clue_for(
    suspect,
    :drove_it_next,
    book.legs[at + 1..].first_where(leg => is_on_record(leg, gap)),
  )

  if book.legs[at + 1..].first_where(leg => is_on_record(leg, gap)) is some(next) {
    prove is_nearest(next, :later, all_legs, gap)
  }
}

proof fn sightings_are_fixes(diary: Diary, gap: Leg, near: Trail) {
  require is_trail(near, fixes_of(diary), gap.movement, gap.span)
  claim near.during.any(fix => fix.event == :seen and could_pass(gap, fix.place))
    == diary.stays.any(stay => is_seen_during(stay, gap) and is_by_the_way(stay, gap))
  claim near.during.any(fix => fix.event == :seen and is_an_end(fix.place, gap.movement))
    == diary.stays.any(stay => is_seen_during(stay, gap) and is_at_an_end(stay, gap))

  prove every stay in diary.stays {
    if stay.kind == :sighting {
      fixes_of(diary).any(
        fix => fix.event == :seen and fix.at == stay.span.from and identical(fix.place, stay.place)
      )
    }
  }

  prove every fix in fixes_of(diary) {
    if fix.event == :seen {
      diary.stays.any(
        stay => stay.kind == :sighting
          and fix.at == stay.span.from
          and identical(fix.place, stay.place)
      )
    }
  }
}

proof fn nearest_fixes_are_due(diary: Diary, gap: Leg, near: Trail) {
  require is_trail(near, fixes_of(diary), gap.movement, gap.span)
  claim due_before(diary, gap)
    == if near.before is some(fix) and fix.place.name == gap.movement.origin.name {
      due_at_minutes(gap.span.from - fix.at)
    } else {
      0
    }

  claim due_after(diary, gap)
    == if near.after is some(fix) and fix.place.name == gap.movement.destination.name {
      due_at_minutes(fix.at - gap.span.to)
    } else {
      0
    }
}
