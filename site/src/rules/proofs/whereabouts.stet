part of whereabouts

spec fn is_too_far(fix: Fix, known: [Fix], movement: Movement, span: Span) -> Bool {
  (fix.at <= span.from and not can_arrive(known, movement, span.from))
    or (is_next(fix, known, span.to, movement.destination)
      and not can_follow_end(fix, movement, span))
    or (known.any(it => identical(it, fix))
      and span.from < fix.at < span.to
      and not is_on_the_way(fix, movement, span))
}

// A fix that's too far stays so as the drive gets longer, until it can be on the way.
proof fn stays_too_far(fix: Fix, diary: Diary, movement: Movement, span: Span) {
  require is_too_far(fix, fixes_of(diary), movement, span)
  claim every longer: Span {
    if longer.from == span.from and longer.to >= span.to and is_free(diary, movement, longer) {
      span.from + movement.origin.minutes_to(fix.place) <= fix.at
          and span.from < fix.at
          and fix.at + fix.place.minutes_to(movement.destination) <= longer.to
        or span.from == span.to
    }
  }
}

spec fn are_earliest_starts(starts: [Int], diary: Diary, movement: Movement) -> Bool {
  starts.all(from => movement.span.from <= from <= movement.span.to)
    and starts.has(movement.span.from)
    and (every fix in fixes_of(diary) {
      arrival = fix.at + fix.place.minutes_to(movement.origin)
      if movement.span.from <= arrival <= movement.span.to { starts.any(from => from == arrival) }
    })
    and every leg in diary.legs {
      if leg.span.from == leg.span.to and movement.span.from <= leg.span.to < movement.span.to {
        starts.any(from => from == leg.span.to + 1)
      }
    }
}

// Any drive could have begun as soon as its driver got to the truck.
proof fn can_start_early(diary: Diary, movement: Movement, span: Span, starts: [Int]) {
  require is_drive(diary, movement, span), are_earliest_starts(starts, diary, movement)
  claim starts.any(
    from => from <= span.to and is_drive(diary, movement, Span { from, to: span.to })
  )

  spec known = fixes_of(diary)
  if known.first_where(
    last => last.at + last.place.minutes_to(movement.origin) <= span.from
      and not known.any(it => last.at < it.at <= span.from)
  ) is some(last) {
    spec from = max(movement.span.from, last.at + last.place.minutes_to(movement.origin))
    prove every leg in diary.legs { known.any(it => it.at == leg.span.to) }

    // A leg that takes no time holds them until the next minute.
    if from < span.from and has_instant_leg(diary, from) {
      stays_free(diary, movement, span, Span { from: from + 1, to: span.to })
    } else {
      stays_free(diary, movement, span, Span { from, to: span.to })
    }
  } else {
    // With no record before the drive, they could have set off as soon as the truck was left.
    prove every leg in diary.legs { known.any(it => it.at == leg.span.to) }
    stays_free(diary, movement, span, Span { from: movement.span.from, to: span.to })
  }
}

spec fn has_instant_leg(diary: Diary, at: Int) -> Bool {
  diary.legs.any(leg => leg.span.from == at and leg.span.to == at)
}

// Legs and duty end in fixes, so a stretch with no fix in it has no new obstacle either.
proof fn stays_free(diary: Diary, movement: Movement, span: Span, longer: Span) {
  spec known = fixes_of(diary)

  require is_drive(diary, movement, span),
    movement.span.from <= longer.from <= span.from,
    longer.to == span.to
  require can_arrive(known, movement, longer.from),
    not known.any(it => longer.from < it.at <= span.from)
  require longer.from == span.from or not has_instant_leg(diary, longer.from)

  claim is_drive(diary, movement, longer)

  prove every leg in diary.legs { known.any(it => it.at == leg.span.to) }
  prove every stay in diary.stays { stay.kind != :duty or known.any(it => it.at == stay.span.to) }
}
