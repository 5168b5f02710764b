import ./contradictions { Harder, Slip }
import ./fixtures { Seen, not_yet, occasion_at, records_of, shown, today }

// Returns the findings for greet, chat and orate, each of which builds on the one before.
fn speaking(seen: [Seen]) -> List<Finding> {
  office = records_of(seen)
  window = Window { today, recent_days: office.progression.recent_days }
  find_all(office.progression.strands.speaking, office.learner("Hēmi").histories.speaking, window)
}

fn statuses(seen: [Seen]) -> List<Status> { speaking(seen).map(finding => finding.status) }

const orates = [shown("orate", "marae", 20), shown("orate", "class", 10)]

test "no evidence, old evidence and too little evidence are told apart, and none is a failure" {
  seen = [not_yet("chat", "class", 101), not_yet("chat", "home", 102), not_yet("orate", "class", 1)]
  expect statuses(seen) == [:unobserved, :out_of_date, :undecided]
}

test "failing a prerequisite says nothing about the abilities that build on it" {
  seen = [not_yet("greet", "class", 1), not_yet("greet", "class", 2)]
  expect statuses(seen) == [:not_yet, :unobserved, :unobserved]
}

test "three teachers at one occasion aren't two occasions" {
  seen = ["Mere", "Tama", "Ana"].map(teacher => shown("greet", "class", 1, teacher))
  expect statuses(seen)[0] == :undecided
}

test "a simpler ability is inferred only where that's permitted, and names its source" {
  expect statuses(orates) == [:inferred, :unobserved, :shown]
  expect speaking(orates)[0].inferred_from == "orate"
}

test "nothing is inferred from an ability that has too little evidence" {
  expect statuses([shown("chat", "class", 1)]) == [:unobserved, :undecided, :unobserved]
}

test "an ability's own evidence comes before an inference" {
  expect statuses(orates + [shown("greet", "class", 1)])[0] == :inferred
  expect statuses(orates + [shown("greet", "class", 1), shown("greet", "class", 2)])[0] == :shown
  expect statuses(orates + [not_yet("greet", "class", 100)])[0] == :undecided
  expect statuses(orates + [not_yet("greet", "class", 101)])[0] == :inferred
}

test "teachers who disagree are flagged, until later evidence decides the ability" {
  disputed = [shown("greet", "class", 9, "Mere"), not_yet("greet", "class", 9, "Tama")]
  piece = Piece { occasion: occasion_at("class", 9), shown_by: ["Mere"], not_yet_by: ["Tama"] }
  expect speaking(disputed)[0].contradictions == [:teachers_disagree(piece)]

  later = speaking(disputed + [shown("greet", "class", 2), shown("greet", "class", 1)])[0]
  expect later.contradictions.is_empty() and later.is_settled
}

test "not showing an ability after showing it is flagged, but learning isn't" {
  slip = Slip { shown: occasion_at("marae", 5), not_yet: occasion_at("class", each(1, 5)) }
  age = time.days_between(slip.not_yet.date, today)
  expect speaking([shown("greet", "marae", 5), not_yet("greet", "class", age)])[0].contradictions
    == [:slipped(slip)]
  expect speaking([not_yet("greet", "class", 6), shown("greet", "marae", 5)])[0].contradictions
    .is_empty()
}

test "a bad day stays flagged after a showing that's too little to decide the ability again" {
  bad_day = [not_yet("chat", "class", 30), not_yet("chat", "marae", 30)]
  chat = speaking([shown("chat", "home", 50)] + bad_day + [shown("chat", "home", 7)])[1]
  slip = Slip { shown: occasion_at("home", 50), not_yet: occasion_at("marae", 30) }
  expect chat.status == :not_yet and chat.contradictions == [:slipped(slip)]
}

test "a doubted prerequisite of a shown ability is flagged, and is settled by looking again" {
  flagged: List<Contradiction> = [:harder_shown(Harder { ability: "orate" })]
  before = speaking(orates + [not_yet("greet", "class", 31), not_yet("greet", "class", 30)])[0]
  expect before.status == :not_yet and before.contradictions == flagged and not before.is_settled

  after = speaking(orates + [not_yet("greet", "class", 2), not_yet("greet", "class", 1)])[0]
  expect after.status == :not_yet and after.contradictions == flagged and after.is_settled
}

// Whether greet is settled, if it was not yet 31 and 30 days ago.
fn is_not_yet_settled(others: [Seen]) -> Bool {
  speaking([not_yet("greet", "class", 31), not_yet("greet", "class", 30)] + others)[0].is_settled
}

test "all that decides a settled not yet is newer than a harder ability's last showing" {
  harder = each("chat", "orate")
  age = each(1, 30, 31, 32)
  expect is_not_yet_settled([shown(harder, "marae", 90), shown(harder, "class", age)]) == (age > 31)
}

test "a not yet is compared with every harder ability, and not just the one decided last" {
  chats = [shown("chat", "marae", 50), shown("chat", "class", 40)]
  expect is_not_yet_settled(chats)
  expect not is_not_yet_settled(chats + [shown("orate", "marae", 90), shown("orate", "class", 1)])
}

test "one showing of a harder ability reopens a not yet, though it decides nothing" {
  expect not is_not_yet_settled([shown("chat", "class", 1)])
}

test "a harder ability that's not yet, disputed or still to come reopens nothing" {
  expect is_not_yet_settled([not_yet("chat", "class", 1)])
  expect is_not_yet_settled([shown("chat", "class", 1), not_yet("chat", "class", 1, "Tama")])
  expect is_not_yet_settled([shown("chat", "class", -1)])
}

test "a prerequisite that nobody has observed contradicts nothing" {
  expect speaking(orates).all(finding => finding.contradictions.is_empty())
}
