import ./fixtures { days_ago, occasion_at, today }

fn yes(setting: Str, age: Int) -> Piece {
  Piece { occasion: occasion_at(setting, age), shown_by: ["Mere"] }
}

fn no(setting: Str, age: Int) -> Piece {
  Piece { occasion: occasion_at(setting, age), not_yet_by: ["Mere"] }
}

fn weighed(pieces: [Piece]) -> Weighing {
  weigh(pieces, Need { occasions: 2, settings: 2 }, Window { today, recent_days: 100 })
}

fn since(outcome: Outcome, age: Int) -> Decision { Decision { outcome, since: days_ago(age) } }

test "either outcome needs enough occasions, in enough settings" {
  expect weighed([]).decision is none
  expect weighed([yes("class", 1), yes("class", 2), yes("class", 3)]).decision is none
  expect weighed([no("class", 1), no("class", 2), no("class", 3)]).decision is none
  expect weighed([yes("class", 1), yes("marae", 3), yes("class", 2)]).decision == since(:shown, 3)
  expect weighed([no("class", 1), no("marae", 2)]).decision == since(:not_yet, 2)
}

test "an occasion counts from its own day until it's too old" {
  expect weighed([yes("class", 0), yes("marae", 100)]).decision == since(:shown, 100)

  too_old = weighed([yes("class", 0), yes("marae", 101)])
  expect too_old.decision is none and too_old.has_older

  still_to_come = weighed([yes("class", 0), yes("marae", -1)])
  expect still_to_come.decision is none and not still_to_come.has_older
}

test "learning outweighs earlier failures, however many there were" {
  failures = List.filled_by(20, n => no(if n % 2 == 0 { "class" } else { "marae" }, 10 + n))
  learned = weighed(failures + [yes("class", 2), yes("marae", 1)])
  expect learned.decision == since(:shown, 2) and learned.is_unanimous()
}

test "one bad day puts an ability in doubt, and it takes enough of them to undo it" {
  doubted = weighed([yes("class", 9), yes("marae", 8), no("class", 2)])
  expect doubted.decision == since(:shown, 9) and not doubted.is_unanimous()
  expect weighed(doubted.recent + [no("home", 1)]).decision == since(:not_yet, 2)
}

test "a tie decides nothing" {
  expect weighed([yes("class", 5), no("marae", 5), yes("home", 1), no("home", 2)]).decision is none
}

test "an occasion that teachers disagree about counts for neither outcome" {
  disputed = Piece { ..yes("marae", 1), not_yet_by: ["Tama"] }
  expect weighed([each(yes("class", 2), no("class", 2)), disputed]).decision is none
}
