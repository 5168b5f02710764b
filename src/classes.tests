import ./fixtures { decided, not_yet, placed }

test "a newcomer starts with the beginners, but no class is ruled out" {
  expect placed([]).class == ClassSuggestion {
    name: "beginners",
    rests_on_inference: false,
    could_move_to: ["listeners", "speakers"],
    is_settled: false,
  }
}

test "someone who understands well and doesn't speak isn't sent to the beginners" {
  understands = decided("follow", :shown)
  expect placed(understands).class == ClassSuggestion {
    name: "listeners",
    rests_on_inference: true,
    could_move_to: ["speakers"],
    is_settled: false,
  }

  expect placed(understands + decided("chat", :not_yet)).class.is_settled
}

test "a skill that a class doesn't ask for can't keep anyone out of it" {
  seen = decided("follow", :shown) + decided("chat", :shown) + decided("spell", :not_yet)
  expect placed(seen).class.name == "speakers" and placed(seen).class.is_settled
}

test "doubt about an ability that the class needs leaves the class unsettled" {
  seen = decided("follow", :shown) + decided("chat", :shown) + [not_yet("chat", "home", 1)]
  expect placed(seen).class.name == "speakers" and not placed(seen).class.is_settled
}

test "there may be no class to suggest" { expect suggest([], placed([]).skills).name is none }
