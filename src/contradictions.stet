// Evidence that doesn't fit together, for teachers to look into.

import json { Json }
import ./evidence { Occasion, Outcome, Piece }
import ./weighing { Weighing }

pub type Contradiction = teachers_disagree(Piece) | slipped(Slip) | harder_shown(Harder)

pub Contradiction is Json { tag = :member("kind") }

// The ability was shown, and then wasn't, on the same day or later. The other order is learning.
pub data Slip { shown: Occasion, not_yet: Occasion }

// This ability is shown, though the one that it builds on has been recorded as not yet.
pub data Harder { ability: Text }

// Evidence that newer evidence has outweighed isn't flagged. `harder_shown` is an ability that
// builds on this one and is shown, if there is one.
pub fn flag(weighing: Weighing, harder_shown: Text?) -> List<Contradiction> {
  standing = weighing.standing()
  var flagged = standing
    .filter(piece => piece.outcome() is none)
    .map(piece => Contradiction.teachers_disagree(piece))
  if (find_slip(standing) else unconfirmed_slip(weighing)) is some(slip) {
    flagged.push(:slipped(slip))
  }

  is_doubted = weighing.has_doubt() and weighing.decision?.outcome != Outcome.shown
  if is_doubted and harder_shown is some(ability) {
    flagged.push(:harder_shown(Harder { ability }))
  }

  flagged
}

// One bad day can decide an ability, but only a later day outweighs the showing before it.
fn unconfirmed_slip(weighing: Weighing) -> Slip? {
  if weighing.decision?.outcome != Outcome.not_yet { return none }

  misses = occasions_with(:not_yet, weighing.recent)
  not_yet = try misses.last()
  shown = try occasions_with(:shown, weighing.recent).last_where(one => one.date <= not_yet.date)
  is_confirmed = misses.any(earlier => shown.date <= earlier.date < not_yet.date)
  if is_confirmed { none } else { Slip { shown, not_yet } }
}

fn occasions_with(outcome: Outcome, pieces: [Piece]) -> List<Occasion> {
  pieces.filter(piece => piece.outcome() == outcome).map(piece => piece.occasion)
}

fn find_slip(oldest_first: [Piece]) -> Slip? {
  shown = (try oldest_first.first_where(piece => piece.outcome() == Outcome.shown)).occasion
  not_yet = (try oldest_first.last_where(piece => piece.outcome() == Outcome.not_yet)).occasion
  if shown.date <= not_yet.date { Slip { shown, not_yet } } else { none }
}
