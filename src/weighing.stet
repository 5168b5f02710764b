// What the evidence about one ability says, taken alone.
//
// Recent occasions are read from the newest back, and the first outcome to have enough of them, in
// enough settings, decides. So early failures don't hold back someone who has since learned.

part proofs/weighing

import time
import ./definition { Need, Positive }
import ./evidence { Outcome, Piece }

// The days whose occasions count.
pub data Window { today: time.Date, recent_days: Positive }

pub fn Window.has(self, date: time.Date) -> Bool {
  claim result == (0 <= @today.day_number() - date.day_number() <= @recent_days)

  0 <= time.days_between(date, @today) <= @recent_days
}

// The occasions from `since` onward are enough for `outcome`.
pub data Decision { outcome: Outcome, since: time.Date }

pub data Weighing {
  decision: Decision?,
  recent: List<Piece>,  // The oldest comes first.
  has_older: Bool,
}

// Whether there are enough recent occasions with this outcome, in enough different settings.
pub spec fn is_enough(pieces: [Piece], outcome: Outcome, need: Need, window: Window) -> Bool {
  opaque
  counted = pieces.filter(piece => window.has(piece.occasion.date) and piece.outcome() == outcome)
  counted.size >= need.occasions
    and Set.of(counted.map(piece => piece.occasion.setting)).size >= need.settings
}

spec fn meets(counted: [Piece], need: Need) -> Bool {
  opaque
  counted.size >= need.occasions
    and SpecSet.of(counted.map(piece => piece.occasion.setting)).size() >= need.settings
}

spec fn from_day(pieces: [Piece], day: time.Date) -> [Piece] {
  opaque
  pieces.filter(piece => piece.occasion.date >= day)
}

// Like `is_enough`, but for just the occasions from `day` onward.
pub spec fn is_enough_from(
  day: time.Date,
  pieces: [Piece],
  outcome: Outcome,
  need: Need,
  window: Window,
) -> Bool {
  opaque
  counted = pieces.filter(piece => window.has(piece.occasion.date) and piece.outcome() == outcome)
  meets(from_day(counted, day), need)
}

// Whether, reading back from the newest, this outcome has enough evidence before the other does.
pub spec fn wins(pieces: [Piece], outcome: Outcome, need: Need, window: Window) -> Bool {
  other: Outcome = if outcome is :shown { :not_yet } else { :shown }
  any day: time.Date {
    is_enough_from(day, pieces, outcome, need, window)
      and not is_enough_from(day, pieces, other, need, window)
  }
}

// Whether every recent occasion from `day` onward has this outcome.
pub spec fn all_agree_from(
  day: time.Date,
  pieces: [Piece],
  outcome: Outcome,
  window: Window,
) -> Bool {
  opaque
  every piece in pieces {
    if window.has(piece.occasion.date) and piece.occasion.date >= day { piece.outcome() == outcome }
  }
}

pub spec fn was_shown_from(day: time.Date, pieces: [Piece], window: Window) -> Bool {
  opaque
  any piece in pieces {
    window.has(piece.occasion.date)
      and piece.occasion.date >= day
      and piece.outcome() == Outcome.shown
  }
}

// Whether it was recently shown, and from that day on has been not yet on at most one day.
pub spec fn was_shown_but_for_one_day(pieces: [Piece], window: Window) -> Bool {
  opaque
  has_showing_but_for_one_day(pieces.filter(piece => window.has(piece.occasion.date)))
}

spec fn has_showing_but_for_one_day(pieces: [Piece]) -> Bool {
  opaque
  any showing in pieces {
    showing.outcome() == Outcome.shown and not any first in pieces {
      first.outcome() == Outcome.not_yet
        and showing.occasion.date <= first.occasion.date
        and any second in pieces {
          second.outcome() == Outcome.not_yet and first.occasion.date < second.occasion.date
        }
    }
  }
}

// Whether `since` is the last day from which the outcome has enough evidence.
pub spec fn began_on(
  since: time.Date,
  pieces: [Piece],
  outcome: Outcome,
  need: Need,
  window: Window,
) -> Bool {
  opaque
  every day: time.Date {
    is_enough_from(day, pieces, outcome, need, window) == (day <= since)
  }
}

pub fn weigh(pieces: [Piece], need: Need, window: Window) -> Weighing {
  // Nothing is decided without the evidence that the teachers ask for.
  claim if result.decision is some(decided) { is_enough(pieces, decided.outcome, need, window) }
  claim if result.decision is some(decided) {
    any piece in pieces { piece.outcome() == decided.outcome }
  }

  // With that evidence it is decided, unless the other outcome has enough too.
  claim if is_enough(pieces, :shown, need, window) != is_enough(pieces, :not_yet, need, window) {
    result.decision is not none
  }

  // The first outcome to have enough decides, as of the last day from which it has.
  claim (result.decision?.outcome == Outcome.shown) == wins(pieces, :shown, need, window)
  claim (result.decision?.outcome == Outcome.not_yet) == wins(pieces, :not_yet, need, window)
  claim if result.decision is some(decided) {
    began_on(decided.since, pieces, decided.outcome, need, window)
  }

  // The pieces that it keeps are exactly the recent ones.
  claim is_permutation(result.recent, pieces.filter(piece => window.has(piece.occasion.date)))
  claim if result.decision is some(decided) {
    result.is_unanimous() == all_agree_from(decided.since, pieces, decided.outcome, window)
  }

  claim every day: time.Date {
    result.has_showing_from(day) == was_shown_from(day, pieces, window)
  }

  claim result.is_shown_but_for_one_day() == was_shown_but_for_one_day(pieces, window)

  shown_since = enough_since(pieces, :shown, need, window)
  not_yet_since = enough_since(pieces, :not_yet, need, window)
  recent = pieces
    .filter(piece => window.has(piece.occasion.date))
    .sorted_by(piece => (piece.occasion.date, piece.occasion.name[..]))
  proof showings_ignore_order(pieces.filter(piece => window.has(piece.occasion.date)), recent)
  Weighing {
    decision: later_decision(shown_since, not_yet_since),
    recent,
    has_older: pieces.any(piece => {
      time.days_between(piece.occasion.date, window.today) > window.recent_days
    }),
  }
}

// Returns the latest date from which the occasions with this outcome meet the need.
fn enough_since(pieces: [Piece], outcome: Outcome, need: Need, window: Window) -> time.Date? {
  claim (result is not none) == is_enough(pieces, outcome, need, window)
  claim every day: time.Date {
    is_enough_from(day, pieces, outcome, need, window) == (result is some(since) and day <= since)
  }

  counted = pieces.filter(piece => window.has(piece.occasion.date) and piece.outcome() == outcome)
  if counted.size < need.occasions or settings_of(counted).size < need.settings {
    prove not meets(counted, need) by {
      if counted.size >= need.occasions { counts_settings(settings_of(counted), counted) }
    }

    proof never_met(counted, need)
    return none
  }

  met_since(counted, need)
}

fn met_since(take counted: List<Piece>, need: Need) -> time.Date {
  claim every day: time.Date { meets(from_day(old counted, day), need) == (day <= result) }

  newest_first = counted.sorted_by(piece => -piece.occasion.date.day_number())
  last = last_needed(newest_first, need)
  proof met_from_last_needed(old counted, newest_first, last, need)
  newest_first[last].occasion.date
}

// Returns the position of the piece with which the need is first met.
fn last_needed(pieces: [Piece], need: Need) -> Size {
  claim result < pieces.size
    and meets(pieces[..result + 1], need)
    and not meets(pieces[..result], need)

  var settings = Set<Text>()
  for at, piece in pieces {
    invariant every setting: Text {
      settings.has(setting) == pieces[..at].map(one => one.occasion.setting).has(setting)
    }

    _ = settings.add(piece.occasion.setting)
    proof counts_settings(settings, pieces[..at + 1])
    if at + 1 >= need.occasions and settings.size >= need.settings { return at }
  }

  panic("all of them together are enough")
}

fn later_decision(shown_since: time.Date?, not_yet_since: time.Date?) -> Decision? {
  match (shown_since, not_yet_since) {
    (some(shown), some(not_yet)) if shown == not_yet => none
    (some(shown), some(not_yet)) if shown < not_yet => Decision {
      outcome: :not_yet,
      since: not_yet,
    }
    (some(shown), _) => Decision { outcome: :shown, since: shown }
    (none, some(not_yet)) => Decision { outcome: :not_yet, since: not_yet }
    (none, none) => none
  }
}

fn settings_of(pieces: [Piece]) -> Set<Text> { Set.of(pieces.map(piece => piece.occasion.setting)) }

// The recent pieces that later evidence hasn't outweighed, oldest first.
pub fn Weighing.standing(self) -> List<Piece> {
  decided = @decision else return @recent
  @recent.filter(piece => piece.occasion.date >= decided.since)
}

// Whether it's decided, and nothing since the deciding evidence began says otherwise.
pub fn Weighing.is_unanimous(self) -> Bool {
  claim result
    == (@decision is some(decided) and every piece in @recent {
      piece.occasion.date < decided.since or piece.outcome() == decided.outcome
    })

  @decision is some(decided) and @standing().all(piece => piece.outcome() == decided.outcome)
}

// Whether it was shown, and no later day has confirmed any not yet since.
pub fn Weighing.is_shown_but_for_one_day(self) -> Bool {
  claim result == has_showing_but_for_one_day(@recent)

  showings = @recent.filter(piece => piece.outcome() == Outcome.shown)
  last = showings.max_by(piece => piece.occasion.date) else return false
  misses = @recent.filter(
    piece => piece.outcome() == Outcome.not_yet and piece.occasion.date >= last.occasion.date
  )
  misses.all(miss => miss.occasion.date == misses[0].occasion.date)
}

// Whether any teacher has recently recorded "not yet".
pub fn Weighing.has_doubt(self) -> Bool { @recent.any(piece => not piece.not_yet_by.is_empty()) }

// Whether it was shown on a recent occasion, on `date` or later.
pub fn Weighing.has_showing_from(self, date: time.Date) -> Bool {
  @recent.any(piece => piece.outcome() == Outcome.shown and piece.occasion.date >= date)
}
