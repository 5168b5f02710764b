import ./fixtures { decided, not_yet, placed, shown }

test "each kind of contradiction is put in words" {
  seen = decided("chat", :shown) + [shown("greet", "home", 2), not_yet("greet", "class", 1)]
  text = profile(placed(seen))
  expect text.contains("greet  shown at home 2 (2027-01-05) but not at class 1 (2027-01-06)\n")
  expect text.contains("greet  recorded as not yet, but the harder \"chat\" is shown\n")
}

test "a skill that the progression leaves out isn't reported as a lack of ability" {
  expect profile(placed([])).contains("reading: the progression has no abilities in this skill\n")
}

test "a name can't send control characters to the terminal" {
  hostile = Placement { ..placed([]), learner: "a\u{1b}[2Jb" }
  expect not profile(hostile).contains("\u{1b}") and not roster([hostile]).contains("\u{1b}")
}

test "an observation that's dated in the future isn't left out silently" {
  result = placed([shown("greet", "home", -9), shown("hear", "home", -9), shown("hear", "home", 0)])
  note = "\nleft out, as dated after 2027-01-07: home -9\n"
  expect profile(result).ends_with(note) and roster([result, result]).ends_with(note)
}
