// What teachers have seen of one learner's one ability, as one piece of evidence for each occasion.

import time

pub data Occasion { name: Text, date: time.Date, setting: Text }

// `not_yet` means that the learner tried and couldn't. If they had no chance, nothing is recorded.
pub type Outcome = shown | not_yet

// All that was recorded on one occasion, with the teachers who recorded each outcome.
pub data Piece { occasion: Occasion, shown_by: List<Text> = [], not_yet_by: List<Text> = [] }

pub spec fn Piece.has_record_of(self, outcome: Outcome) -> Bool {
  if outcome is :shown { @shown_by.size > 0 } else { @not_yet_by.size > 0 }
}

// Returns none if the teachers disagree. It isn't a vote, since more teachers aren't more evidence.
pub fn Piece.outcome(self) -> Outcome? {
  claim (result == Outcome.shown) == (@shown_by.size > 0 and @not_yet_by.size == 0)
  claim (result == Outcome.not_yet) == (@not_yet_by.size > 0 and @shown_by.size == 0)

  match (@shown_by.is_empty(), @not_yet_by.is_empty()) {
    (false, true) => :shown
    (true, false) => :not_yet
    else => none
  }
}

pub type Evidence { pub readonly pieces: Map<Text, Piece> }
  // Pieces are kept by their occasion's name, so no occasion has two.
  claim every name, piece in @pieces { piece.occasion.name == name }

pub fn Evidence.new() -> Evidence {
  claim result.pieces.is_empty()

  Evidence { pieces: Map() }
}

pub fn Evidence.record(edit self, occasion: Occasion, teacher: Text, outcome: Outcome) {
  // Only a new occasion adds a piece, and no other occasion's piece changes.
  claim @pieces.size == (old @pieces).size + if (old @pieces).has(occasion.name) { 0 } else { 1 }
  claim every other: Text {
    other == occasion.name or @pieces.get(other) == (old @pieces).get(other)
  }

  // The occasion now has this outcome, unless someone has recorded the opposite.
  claim @pieces.get(occasion.name) is some(piece) and match (old @pieces).get(occasion.name) {
    none => piece.outcome() == outcome
    some(before) =>
      piece.outcome() == outcome or before.outcome() != outcome and piece.outcome() is none
  }

  // It keeps its date, its setting and what was recorded before, and gains no other outcome.
  claim @pieces.get(occasion.name) is some(piece) and every recorded: Outcome {
    before = (old @pieces).get(occasion.name) else Piece { occasion }
    piece.occasion == before.occasion
      and piece.has_record_of(recorded) == (recorded == outcome or before.has_record_of(recorded))
  }

  edit piece = @pieces.get_or_insert(occasion.name, Piece { occasion })
  match outcome {
    :shown => piece.shown_by.push_unique(teacher)
    :not_yet => piece.not_yet_by.push_unique(teacher)
  }
}
