import ./fixtures { Seen, decided, not_yet, placed, shown }

fn next_of(seen: [Seen]) -> List<(Text, Reason)> {
  placed(seen).observe_next.map(suggestion => (suggestion.ability, suggestion.settles))
}

fn still_needed(ability: Str, seen: [Seen]) -> (Int, Int, List<Text>) {
  next = placed(seen).observe_next.first_where(one => one.ability == ability)
    else panic("it isn't suggested")
  (next.occasions, next.new_settings, next.untried_settings)
}

test "a newcomer is observed at the first level, and first in the skills that decide their class" {
  expect next_of([]) == [("hear", :class), ("greet", :class), ("spell", :level)]
}

test "contradictions come first, even above the next level" {
  seen = [shown("compose", "home", 1, "Mere"), not_yet("compose", "home", 1, "Tama")]
  expect next_of(seen)[0] == ("compose", :contradiction)
}

test "an ability that's nearly shown is suggested, even above the next level" {
  expect next_of([shown("follow", "marae", 1)]).has(("follow", :class))
}

test "a settled placement needs no more observations" {
  seen = decided("hear", :not_yet) + decided("greet", :not_yet) + decided("spell", :not_yet)
  expect next_of(seen).is_empty()
}

test "a suggestion says how many occasions are missing, and in which settings" {
  greets = decided("greet", :shown)
  expect still_needed("chat", greets) == (2, 2, ["class", "marae", "home"])
  expect still_needed("chat", greets + [shown("chat", "class", 2), shown("chat", "class", 1)])
    == (1, 1, ["marae", "home"])
  expect still_needed("greet", []) == (2, 0, ["class", "marae", "home"])
  expect still_needed("greet", [shown("greet", "class", 1)]) == (1, 0, ["marae", "home"])
}

test "after a bad day, only later occasions count toward settling it" {
  seen = decided("greet", :shown) + [not_yet("greet", "class", 3), shown("greet", "home", 3)]
  expect still_needed("greet", seen).0 == 2
  expect still_needed("greet", seen + [shown("greet", "home", 2)]).0 == 1
}
