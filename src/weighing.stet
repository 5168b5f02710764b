// What the evidence about one ability says, taken alone.
//
// Recent occasions are read from the newest back, and the first outcome to have enough of them, in
// enough settings, decides. So early failures don't hold back someone who has since learned, and
// one bad day doesn't undo an ability.

import time
import ./definition { Need, Positive }
import ./evidence { Outcome, Piece }

// The days whose occasions count.
pub data Window { today: time.Date, recent_days: Positive }

pub fn Window.has(self, date: time.Date) -> Bool {
  claim result == (0 <= @today.day_number() - date.day_number() <= @recent_days)

  0 <= time.days_between(date, @today) <= @recent_days
}

// The occasions from `since` onward are enough for `outcome`.
pub data Decision { outcome: Outcome, since: time.Date }

pub data Weighing {
  decision: Decision?,
  recent: List<Piece>,  // The oldest comes first.
  has_older: Bool,
}

// Whether there are enough recent occasions with this outcome, in enough different settings.
pub spec fn is_enough(pieces: [Piece], outcome: Outcome, need: Need, window: Window) -> Bool {
  counted = pieces.filter(piece => window.has(piece.occasion.date) and piece.outcome() == outcome)
  counted.size >= need.occasions
    and Set.of(counted.map(piece => piece.occasion.setting)).size >= need.settings
}

pub fn weigh(pieces: [Piece], need: Need, window: Window) -> Weighing {
  // Nothing is decided without the evidence that the teachers ask for.
  claim if result.decision is some(decided) { is_enough(pieces, decided.outcome, need, window) }

  // With that evidence it is decided, unless the other outcome has enough too.
  claim if is_enough(pieces, :shown, need, window) != is_enough(pieces, :not_yet, need, window) {
    result.decision is not none
  }

  shown_since = enough_since(pieces, :shown, need, window)
  not_yet_since = enough_since(pieces, :not_yet, need, window)
  Weighing {
    decision: later_decision(shown_since, not_yet_since),
    recent: pieces
      .filter(piece => window.has(piece.occasion.date))
      .sorted_by(piece => (piece.occasion.date, piece.occasion.name[..])),
    has_older: pieces.any(piece => {
      time.days_between(piece.occasion.date, window.today) > window.recent_days
    }),
  }
}

// Returns the latest date from which the occasions with this outcome meet the need.
fn enough_since(pieces: [Piece], outcome: Outcome, need: Need, window: Window) -> time.Date? {
  claim (result is not none) == is_enough(pieces, outcome, need, window)

  counted = pieces.filter(piece => window.has(piece.occasion.date) and piece.outcome() == outcome)
  if counted.size < need.occasions or settings_of(counted).size < need.settings { return none }

  var settings = Set<Text>()
  for newer, piece in counted.sorted_by(piece => -piece.occasion.date.day_number()) {
    _ = settings.add(piece.occasion.setting)
    if newer + 1 >= need.occasions and settings.size >= need.settings { return piece.occasion.date }
  }

  panic("all of them together are enough")
}

fn later_decision(shown_since: time.Date?, not_yet_since: time.Date?) -> Decision? {
  match (shown_since, not_yet_since) {
    (some(shown), some(not_yet)) if shown == not_yet => none
    (some(shown), some(not_yet)) if shown < not_yet => Decision {
      outcome: :not_yet,
      since: not_yet,
    }
    (some(shown), _) => Decision { outcome: :shown, since: shown }
    (none, some(not_yet)) => Decision { outcome: :not_yet, since: not_yet }
    (none, none) => none
  }
}

fn settings_of(pieces: [Piece]) -> Set<Text> { Set.of(pieces.map(piece => piece.occasion.setting)) }

// The recent pieces that later evidence hasn't outweighed, oldest first.
pub fn Weighing.standing(self) -> List<Piece> {
  decided = @decision else return @recent
  @recent.filter(piece => piece.occasion.date >= decided.since)
}

// Whether it's decided, and nothing since the deciding evidence began says otherwise.
pub fn Weighing.is_unanimous(self) -> Bool {
  @decision is some(decided) and @standing().all(piece => piece.outcome() == decided.outcome)
}

// Whether any teacher has recently recorded "not yet".
pub fn Weighing.has_doubt(self) -> Bool { @recent.any(piece => not piece.not_yet_by.is_empty()) }

// Whether it was shown on a recent occasion, on `date` or later.
pub fn Weighing.has_showing_from(self, date: time.Date) -> Bool {
  @recent.any(piece => piece.outcome() == Outcome.shown and piece.occasion.date >= date)
}
