const progression_json: [u8] = embed "example/progression.json"

test "the README's use of the library" {
  today = time.Date { year: 2027, month: 1, day: 7 }
  var office = Records(Progression.from_json(progression_json))
  office.add_learner("Hēmi")
  office.add_occasion(Occasion { name: "Hui", date: today, setting: "marae" })
  office.observe(Observation {
    learner: "Hēmi",
    ability: "greets",
    outcome: :shown,
    occasion: "Hui",
    teacher: "Mere",
  })

  placed = place(office.progression, office.learner("Hēmi"), today)
  expect placed.skills.speaking.abilities[0].status == :undecided
  expect placed.observe_next[0].ability == "greets" and placed.observe_next[0].occasions == 1
}
