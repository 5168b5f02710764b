// What is known of each ability in one skill, from its own evidence and from harder abilities.

import time
import ./contradictions { Contradiction }
import ./evidence { Outcome, Piece }
import ./progression { Ability, Level }
import ./records { History }
import ./weighing {
  Weighing, Window, all_agree_from, began_on, is_enough, was_shown_but_for_one_day, was_shown_from,
  weigh, wins,
}

// An ability that's held counts toward a level. Only `not_yet` counts against one.
pub table Status | label: Str     | is_held: Bool {
  unobserved     | "not observed" | false
  out_of_date    | "out of date"  | false
  undecided      | "undecided"    | false
  not_yet        | "not yet"      | false
  shown          | "shown"        | true
  inferred       | "inferred"     | true
}

pub data Finding {
  ability: Text,
  level: Level,
  status: Status,
  inferred_from: Text?,
  // Whether the status needs no more observations to confirm it.
  is_settled: Bool,
  contradictions: List<Contradiction>,
  // The recent occasions, oldest first.
  evidence: List<Piece>,
}

// A harder ability that its own evidence shows, from the date `since` onward.
data Source { ability: Text, since: time.Date }

pub fn pieces_of(history: History, ability: Ability) -> List<Piece> {
  // What's weighed is this ability's own evidence, with no occasion in it twice.
  claim result == match history.get(ability.name) {
    some(own) => own.pieces.values()
    none => []
  }

  claim result.all_distinct(piece => piece.occasion.name)

  seen = history.get(ability.name) else return []
  seen.pieces.values()
}

// What each status guarantees about the ability's own evidence.
pub spec fn is_supported(
  finding: Finding,
  ability: Ability,
  pieces: [Piece],
  window: Window,
) -> Bool {
  (finding.inferred_from is not none) == (finding.status is :inferred) and match finding.status {
    :shown => is_enough(pieces, :shown, ability.need, window)
    :not_yet => is_enough(pieces, :not_yet, ability.need, window)
    :inferred => ability.may_be_inferred and every piece in pieces {
      if window.has(piece.occasion.date) { piece.not_yet_by.is_empty() }
    }
    else => true
  }
}

// Whether `name` is an ability that builds on this one, and that its own evidence shows.
pub spec fn is_shown_above(name: Text, ability: Ability, found: [Finding]) -> Bool {
  any at in ability.harder {
    at < found.size and found[at].ability == name and found[at].status is :shown
  }
}

// Whether an ability that builds on this one is both shown and settled.
spec fn is_settled_above(ability: Ability, found: [Finding]) -> Bool {
  opaque
  any at in ability.harder {
    at < found.size and found[at].status is :shown and found[at].is_settled
  }
}

// Returns a finding for each of a skill's abilities, in the same order.
pub fn find_all(strand: [Ability], history: History, window: Window) -> List<Finding> {
  claim result.size == strand.size
  claim every at, ability in strand {
    result[at].ability == ability.name
      and result[at].level == ability.level
      and is_supported(result[at], ability, pieces_of(history, ability), window)
  }

  // A not yet has an occasion on which a teacher recorded it.
  claim every at, ability in strand {
    result[at].status is not :not_yet
      or any piece in pieces_of(history, ability) { piece.has_record_of(:not_yet) }
  }

  // An inference always comes from a harder ability that's shown, and never from another inference.
  claim every at, ability in strand {
    if result[at].inferred_from is some(name) { is_shown_above(name, ability, result) }
  }

  // An ability is shown, or not yet, exactly when that outcome wins.
  claim every at, ability in strand {
    pieces = pieces_of(history, ability)
    (result[at].status is :shown) == wins(pieces, :shown, ability.need, window)
      and (result[at].status is :not_yet) == wins(pieces, :not_yet, ability.need, window)
  }

  // A shown ability is settled exactly when every occasion since its deciding evidence began
  // agrees.
  claim every at, ability in strand {
    pieces = pieces_of(history, ability)
    result[at].status is not :shown or any since: time.Date {
      began_on(since, pieces, :shown, ability.need, window)
        and result[at].is_settled == all_agree_from(since, pieces, :shown, window)
    }
  }

  // So is a not yet, unless it's one bad day, or any harder ability has been shown since then.
  claim every at, ability in strand {
    pieces = pieces_of(history, ability)
    result[at].status is not :not_yet or any since: time.Date {
      began_on(since, pieces, :not_yet, ability.need, window)
        and result[at].is_settled
          == (all_agree_from(since, pieces, :not_yet, window)
            and not was_shown_but_for_one_day(pieces, window)
            and every above in ability.harder {
              above < strand.size
                and not was_shown_from(since, pieces_of(history, strand[above]), window)
            })
    }
  }

  // One bad day never leaves an ability that I've recently shown as a settled not yet.
  claim every at, ability in strand {
    if was_shown_but_for_one_day(pieces_of(history, ability), window) {
      result[at].status is not :not_yet or not result[at].is_settled
    }
  }

  // Of the other statuses, only an inferred one is settled, and exactly when a harder ability is
  // both shown and settled. So an inference is never surer than what it comes from.
  claim every at, ability in strand {
    result[at].status is :shown | :not_yet
      or result[at].is_settled
        == (result[at].status is :inferred and is_settled_above(ability, result))
  }

  weighings = strand.map(ability => weigh(pieces_of(history, ability), ability.need, window))
  found = List.filled_by(strand.size, at => find(strand[at], weighings[at], strand, weighings))
  prove every at, ability in strand {
    if found[at].status is :inferred { found[at].is_settled == is_settled_above(ability, found) }
  } by {
    sources_agree(ability, found, weighings)
  }

  found
}

fn find(ability: Ability, weighing: Weighing, strand: [Ability], weighings: [Weighing]) -> Finding {
  source = latest_source(ability, strand, weighings)
  status = status_of(ability, weighing, source)
  Finding {
    ability: ability.name,
    level: ability.level,
    status,
    inferred_from: if status is :inferred { source?.ability } else { none },
    is_settled: if status is :inferred {
      has_settled_source(ability, weighings)
    } else {
      weighing.is_unanimous() and not needs_another_look(ability, weighing, weighings)
    },
    contradictions: contradictions.flag(weighing, source?.ability),
    evidence: weighing.recent,
  }
}

fn status_of(ability: Ability, weighing: Weighing, source: Source?) -> Status {
  match weighing.decision?.outcome {
    some(:shown) => :shown
    some(:not_yet) => :not_yet
    // An inference never overrides what a teacher has seen.
    none if ability.may_be_inferred and source is not none and not weighing.has_doubt() => :inferred
    none if not weighing.recent.is_empty() => :undecided
    none if weighing.has_older => :out_of_date
    none => :unobserved
  }
}

fn has_settled_source(ability: Ability, weighings: [Weighing]) -> Bool {
  claim result == is_unanimous_above(ability, weighings)

  ability.harder.any(
    at => weighings[at].decision?.outcome == Outcome.shown and weighings[at].is_unanimous()
  )
}

spec fn is_unanimous_above(ability: Ability, weighings: [Weighing]) -> Bool {
  opaque
  any at in ability.harder {
    at < weighings.size
      and weighings[at].decision?.outcome == Outcome.shown
      and weighings[at].is_unanimous()
  }
}

proof fn sources_agree(ability: Ability, found: [Finding], weighings: [Weighing]) {
  require found.size == weighings.size
  require every at, weighed in weighings {
    (found[at].status is :shown and found[at].is_settled)
      == (weighed.decision?.outcome == Outcome.shown and weighed.is_unanimous())
  }

  claim is_settled_above(ability, found) == is_unanimous_above(ability, weighings)
}

// A "not yet" needs another look if it may be one bad day, or if a harder ability has been shown
// since its deciding evidence began, even too seldom to decide the harder ability.
fn needs_another_look(ability: Ability, weighing: Weighing, weighings: [Weighing]) -> Bool {
  decided = weighing.decision else return false
  decided.outcome is :not_yet
    and (weighing.is_shown_but_for_one_day()
      or ability.harder.any(at => weighings[at].has_showing_from(decided.since)))
}

// Of the harder abilities that are shown, returns the one with the newest deciding evidence.
fn latest_source(ability: Ability, strand: [Ability], weighings: [Weighing]) -> Source? {
  claim if result is some(source) {
    any at in ability.harder {
      at < strand.size
        and at < weighings.size
        and strand[at].name == source.ability
        and weighings[at].decision?.outcome == Outcome.shown
    }
  }

  sources = ability.harder.filter_map(at => {
    decided = try weighings[at].decision
    if decided.outcome is not :shown { return none }
    Source { ability: strand[at].name, since: decided.since }
  })

  sources.max_by(source => source.since)
}
