// Lemmas about when a need is met.

part of weighing

proof fn counts_settings(settings: Set<Text>, pieces: [Piece]) {
  require every setting: Text {
    settings.has(setting) == pieces.map(piece => piece.occasion.setting).has(setting)
  }

  claim settings.size == SpecSet.of(pieces.map(piece => piece.occasion.setting)).size()

  listed = SpecSet.of(pieces.map(piece => piece.occasion.setting))
  pigeonhole(settings.keys(), one => one, listed.keys())
}

proof fn more_still_meets(few: [Piece], many: [Piece], need: Need) {
  require few.size <= many.size, every piece in few { many.has(piece) }
  claim if meets(few, need) { meets(many, need) }

  // Each of the few's settings is one of the many's.
  pigeonhole(
    SpecSet.of(few.map(piece => piece.occasion.setting)).keys(),
    setting => setting,
    SpecSet.of(many.map(piece => piece.occasion.setting)).keys(),
  )
}

proof fn never_met(pieces: [Piece], need: Need) {
  require not meets(pieces, need)
  claim every day: time.Date { not meets(from_day(pieces, day), need) } by {
    more_still_meets(from_day(pieces, day), pieces, need)
  }
}

proof fn order_is_ignored(one: [Piece], other: [Piece], day: time.Date, need: Need) {
  require is_permutation(other, one)
  claim meets(from_day(one, day), need) == meets(from_day(other, day), need)

  prove from_day(one, day).size == from_day(other, day).size <= one.size
  prove every piece in from_day(other, day) { from_day(one, day).has(piece) }

  more_still_meets(from_day(one, day), from_day(other, day), need)
}

proof fn met_with_prefix(pieces: [Piece], size: Size, day: time.Date, need: Need) {
  require size <= pieces.size, meets(pieces[..size], need)
  require every at in 0..size { pieces[at].occasion.date >= day }
  claim meets(from_day(pieces, day), need)

  count_join(pieces[..size], pieces[size..], piece => piece.occasion.date >= day)
  more_still_meets(pieces[..size], from_day(pieces, day), need)
}

proof fn unmet_within_prefix(pieces: [Piece], size: Size, day: time.Date, need: Need) {
  require size <= pieces.size, not meets(pieces[..size], need)
  require every at in size..pieces.size { pieces[at].occasion.date < day }
  claim not meets(from_day(pieces, day), need)

  count_join(pieces[..size], pieces[size..], piece => piece.occasion.date >= day)
  more_still_meets(from_day(pieces, day), pieces[..size], need)
}

proof fn met_from_last_needed(pieces: [Piece], newest_first: [Piece], last: Size, need: Need) {
  require is_permutation(newest_first, pieces), last < newest_first.size
  require every newer in 0..newest_first.size {
    every older in newer..newest_first.size {
      newest_first[older].occasion.date.day_number()
        <= newest_first[newer].occasion.date.day_number()
    }
  }

  require meets(newest_first[..last + 1], need), not meets(newest_first[..last], need)
  claim every day: time.Date {
    meets(from_day(pieces, day), need) == (day <= newest_first[last].occasion.date)
  }

  since = newest_first[last].occasion.date

  // The list was sorted by day number, which puts dates in their own order.
  prove every at, piece in newest_first {
    (at > last or piece.occasion.date >= since) and (at < last or piece.occasion.date <= since)
  }

  // That day, or an earlier one, keeps all the pieces that were needed.
  prove every day: time.Date {
    if day <= since { meets(from_day(pieces, day), need) }
  } by {
    order_is_ignored(pieces, newest_first, day, need)
    met_with_prefix(newest_first, last + 1, day, need)
  }

  // A later day loses the last of them, and all that are older.
  prove every day: time.Date {
    if day > since { not meets(from_day(pieces, day), need) }
  } by {
    // As above, it's enough to look at the sorted list.
    order_is_ignored(pieces, newest_first, day, need)
    unmet_within_prefix(newest_first, last, day, need)
  }
}

proof fn showings_ignore_order(one: [Piece], other: [Piece]) {
  require is_permutation(other, one)
  claim has_showing_but_for_one_day(one) == has_showing_but_for_one_day(other)
}
