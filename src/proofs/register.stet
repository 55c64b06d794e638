// The lemmas behind the register's claims.
part of register

spec fn picked(issued: [Outcome?], serials: [Size]) -> List<Outcome> {
  serial = serials.last() else return []
  earlier = picked(issued, serials[..serials.size - 1])
  if serial < issued.size and issued[serial] is some(outcome) {
    earlier + [outcome]
  } else {
    earlier
  }
}

spec fn left_by(update: Update, slot: Outcome?) -> Outcome? {
  if slot is some(outcome) and takes_away(update, outcome) { none } else { slot }
}

spec fn changed_by(change: Change, slot: Outcome?) -> Outcome? {
  if slot is some(outcome) { changed_outcome(change, outcome) } else { none }
}

// Looking at just these serials finds the same permits as looking at all, in the same order.
proof fn picks_all(issued: [Outcome?], serials: [Size], is_wanted: fn(Outcome) -> Bool) {
  require ascend_below(serials, issued.size)
  require every serial, slot in issued {
    if slot is some(outcome) and is_wanted(outcome) { is_among(serials, serial) }
  }

  claim identical(picked(issued, serials).filter(is_wanted), without_gaps(issued).filter(is_wanted))

  picks_all_below(issued, serials, issued.size, is_wanted)
}

proof fn picks_all_below(
  issued: [Outcome?],
  serials: [Size],
  end: Int,
  is_wanted: fn(Outcome) -> Bool,
) {
  require 0 <= end <= issued.size, ascend_below(serials, end)
  require every serial in 0..end {
    if issued[serial] is some(outcome) and is_wanted(outcome) { is_among(serials, serial) }
  }

  claim identical(
    picked(issued, serials).filter(is_wanted),
    without_gaps(issued[..end]).filter(is_wanted),
  )
  decreases end

  if end > 0 {
    if serials.last() is some(last) and last == end - 1 {
      picks_all_below(issued, serials[..serials.size - 1], end - 1, is_wanted)
    } else {
      picks_all_below(issued, serials, end - 1, is_wanted)
    }
  }
}

proof fn withdrawing_filters(before: [Outcome?], after: [Outcome?], update: Update) {
  require after.size == before.size
  require every serial, slot in before { identical(after[serial], left_by(update, slot)) }

  claim identical(
    without_gaps(after),
    without_gaps(before).filter(outcome => not takes_away(update, outcome)),
  )

  if before.size > 0 {
    end = before.size - 1
    withdrawing_filters(before[..end], after[..end], update)
  }
}

proof fn changing_maps(before: [Outcome?], after: [Outcome?], change: Change) {
  require after.size == before.size
  require every serial, slot in before { identical(after[serial], changed_by(change, slot)) }

  claim identical(
    without_gaps(after),
    without_gaps(before).map(outcome => changed_outcome(change, outcome)),
  )

  if before.size > 0 {
    end = before.size - 1
    changing_maps(before[..end], after[..end], change)
  }
}
