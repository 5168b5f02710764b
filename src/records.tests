import ./evidence { Piece }
import ./fixtures { not_yet, occasion_at, records_of, shown, today }

fn greetings(office: Records) -> List<Piece> {
  office.learner("Hēmi").histories.speaking["greet"].pieces.values()
}

const greeting = Observation {
  learner: "Hēmi",
  ability: "greet",
  outcome: :shown,
  occasion: "class 1",
  teacher: "Tama",
}

test "teachers who record the same occasion make one piece, however they type its name" {
  var office = records_of([shown("greet", "class", 1), shown("greet", "class", 1)])
  office.observe(Observation {
    ..greeting,
    learner: "HĒMI",
    ability: "Greet",
    occasion: "Class  1",
  })

  expect greetings(office)
    == [Piece { occasion: occasion_at("class", 1), shown_by: ["Mere", "Tama"] }]
}

test "an observation leaves other learners, and the skill's other abilities, as they were" {
  var office = records_of([shown("chat", "class", 1)])
  for name in ["Hemi", "Aroha"] { office.add_learner(name) }
  before = copy office.learners
  office.observe(Observation { ..greeting, learner: "HEMI", outcome: each(Outcome.all) })

  expect office.learners[0] == before[0] and office.learners[2] == before[2]
  expect office.learner("Hemi").histories.speaking.keys() == ["greet"]

  office.observe(greeting)
  expect office.learner("Hēmi").histories.speaking["chat"] == before[0].histories.speaking["chat"]
}

test "one teacher isn't made into two by their spelling" {
  office = records_of(["Mere", " MERE", "Mēre"].map(teacher => shown("greet", "class", 1, teacher)))
  expect greetings(office)[0].shown_by == ["Mere", "Mēre"]
}

test "two teachers don't outvote a third" {
  office = records_of([
    shown("greet", "class", 1, "Mere"),
    shown("greet", "class", 1, "Tama"),
    not_yet("greet", "class", 1, "Ana"),
  ])
  expect greetings(office).size == 1 and greetings(office)[0].outcome() is none
}

test "one setting isn't made into two by its spelling" {
  office = records_of([shown("greet", "class", 1), shown("greet", "CLASS", 2)])
  expect greetings(office).map(piece => piece.occasion.setting) == ["class", "class"]
}

test "an observation names a listed learner, ability and occasion, and a teacher" {
  var office = records_of([shown("greet", "class", 1)])
  expect office.observe(Observation { ..greeting, learner: "Hemi" }) fails :unknown(
    :learner,
    "Hemi",
  )
  expect office.observe(Observation { ..greeting, ability: "sing" }) fails :unknown(
    :ability,
    "sing",
  )
  expect office.observe(Observation { ..greeting, occasion: "hui" }) fails :unknown(
    :occasion,
    "hui",
  )
  expect office.observe(Observation { ..greeting, teacher: " " }) fails :blank(:teacher)
}

test "learners and occasions are listed once, and an occasion's setting is a known one" {
  var office = records_of([shown("greet", "class", 1)])
  expect office.add_learner("hēmi") fails :repeated(:learner, "hēmi")
  expect office.add_occasion(Occasion {
    name: "class 1",
    date: today,
    setting: "marae",
  }) fails :repeated(:occasion, "class 1")

  expect office.add_occasion(occasion_at("beach", 2)) fails :unknown(:setting, "beach")
}
