import ./src/fixtures { records_of, shown, today }

const header = "learner,ability,outcome,occasion,teacher\n"

fn refusal(add: fn(edit Records) fails RowProblem | csv.ParseError | csv.RecordError) -> Text {
  var office = records_of([shown("greet", "class", 1)])
  add(edit office) catch e { return "{e}" }
  "accepted"
}

test "a spreadsheet's capitals, spaces, extra columns and cleared rows are accepted" {
  var office = records_of([])
  add_learners(edit office, "\u{feff}Learner,Phone\r\n Aroha ,555\r\n,\r\n")
  add_occasions(edit office, "Date, Occasion ,Setting\n2027-01-02,\"Hui, day 1\",Marae\n")
  add_observations(edit office, header + "aroha,Greet,Not Yet,\"hui, day 1\",Mere\n")

  placed = placement.place(office.progression, office.learner("Aroha"), today)
  [piece] = placed.skills.speaking.abilities[0].evidence else panic("one")
  expect piece.outcome() == Outcome.not_yet and piece.occasion.setting == "marae"
}

test "a row that's refused is reported with its line" {
  expect refusal(office => add_observations(edit office, header + "\nHēmi,greet,,class 1,Mere\n"))
    == `line 3: the outcome must be "shown" or "not yet", not ""`
  expect refusal(
    office => add_observations(edit office, header + "Hemi,greet,shown,class 1,Mere\n")
  ) == `line 2: the learner "Hemi" isn't listed`
  expect refusal(
    office => add_occasions(edit office, "occasion,date,setting\nhui,2026-02-30,marae")
  ) == "date: must be a date, such as 2026-01-02, on line 2"
}

test "a file without its headings is refused, even if it has no other rows" {
  expect refusal(office => add_learners(edit office, each("", "Aroha\n")))
    == `line 1: there's no column headed "learner"`
}
