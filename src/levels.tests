import ./fixtures { decided, not_yet, placed, shown }

fn range_of(profile: SkillProfile) -> (Text, Text) {
  (profile.level?.name else "none", profile.could_reach?.name else "none")
}

test "someone who hasn't been observed has no level, and could have any" {
  speaking = placed([]).skills.speaking
  expect range_of(speaking) == ("none", "toru") and not speaking.is_settled
}

test "a level is settled once the next one is ruled out" {
  greets = decided("greet", :shown)
  open = placed(greets).skills.speaking
  expect range_of(open) == ("tahi", "toru") and not open.is_settled

  closed = placed(greets + decided("chat", :not_yet)).skills.speaking
  expect range_of(closed) == ("tahi", "tahi") and closed.is_settled
}

test "a sign of learning opens the next level again" {
  seen = decided("greet", :shown) + decided("chat", :not_yet) + [shown("chat", "home", 1)]
  expect range_of(placed(seen).skills.speaking) == ("tahi", "toru")
}

test "one bad day unsettles a level without lowering it" {
  seen = decided("hear", :shown) + decided("follow", :shown) + [not_yet("hear", "class", 1)]
  listening = placed(seen).skills.listening
  expect range_of(listening) == ("rua", "rua") and not listening.is_settled
}

test "a gap lower down holds a level back, and a level that rests on an inference says so" {
  speaking = placed(decided("orate", :shown)).skills.speaking
  expect range_of(speaking) == ("tahi", "toru") and speaking.rests_on_inference
  expect not placed(decided("greet", :shown)).skills.speaking.rests_on_inference
}

test "a level at which a skill has no abilities is passed over, and never awarded" {
  expect range_of(placed([]).skills.reading) == ("none", "none")
  expect range_of(placed(decided("spell", :shown)).skills.writing) == ("tahi", "toru")
  expect range_of(placed(decided("spell", :shown) + decided("compose", :shown)).skills.writing)
    == ("toru", "toru")
}

test "an orator who can't write keeps their speaking level" {
  speaks = decided("chat", :shown) + decided("orate", :shown)
  skills = placed(speaks + decided("spell", :not_yet)).skills
  expect range_of(skills.speaking) == ("toru", "toru")
    and range_of(skills.writing) == ("none", "none")
}
