import ./definition { LevelDefinition }
import ./fixtures { class_needing, sample_definition }
import ./names { NameProblem }

fn defined(abilities: [AbilityDefinition]) -> Definition {
  Definition {
    settings: ["class", "marae"],
    recent_days: 100,
    evidence: Need { occasions: 2, settings: 1 },
    levels: [
      LevelDefinition { name: "tahi" },
      LevelDefinition { name: "rua", evidence: Need { occasions: 3, settings: 2 } },
    ],
    abilities,
  }
}

fn spoken(name: Str, level: Str, prerequisites: [Text] = []) -> AbilityDefinition {
  AbilityDefinition { name, skill: :speaking, level, prerequisites }
}

const written = AbilityDefinition { name: "write", skill: :writing, level: "tahi" }

test "an ability's need is its own, or else its level's, or else the progression's" {
  own = AbilityDefinition { ..spoken("c", "rua"), evidence: Need { occasions: 5, settings: 1 } }
  progression = Progression(defined([spoken("a", "tahi"), spoken("b", "rua"), own]))
  expect progression.strands.speaking.map(ability => ability.need.occasions) == [2, 3, 5]
}

test "each ability knows all that build on it, wherever they're listed" {
  progression = Progression(defined([
    spoken("c", "rua", ["b"]),
    written,
    spoken("a", "tahi"),
    spoken("b", "tahi", ["A"]),
  ]))
  expect progression.ability("a").harder == [0, 2]
  expect progression.ability("b").harder == [0]
  expect progression.ability("c").harder.is_empty()
}

test "a prerequisite is in the same skill, and at the same level or below" {
  expect Progression(defined([
    written,
    spoken("a", "tahi", ["write"]),
  ])) fails ProgressionProblem.prerequisite_in_other_skill("a", "write")
  expect Progression(defined([
    spoken("a", "tahi", ["b"]),
    spoken("b", "rua"),
  ])) fails ProgressionProblem.prerequisite_at_higher_level("a", "b")
}

test "prerequisites can't go in a circle" {
  expect Progression(defined([
    spoken("a", "tahi", ["a"]),
  ])) fails ProgressionProblem.circular_prerequisites(["a"])
  expect Progression(defined([
    spoken("a", "tahi", ["b"]),
    spoken("b", "tahi", ["a"]),
  ])) fails ProgressionProblem.circular_prerequisites(["a", "b"])
}

test "every name that's used is listed, once" {
  expect Progression(defined([spoken("a", "toru")])) fails NameProblem.unknown(:level, "toru")
  expect Progression(defined([spoken("a", "tahi", ["b"])])) fails NameProblem.unknown(:ability, "b")
  expect Progression(defined([written, written])) fails NameProblem.repeated(:ability, "write")
}

test "a need that nobody could meet is refused" {
  expect Progression(Definition {
    ..defined([spoken("a", "rua")]),
    settings: ["class"],
  }) fails ProgressionProblem.too_few_settings("a")
}

test "JSON with a misspelled field, or a need for no evidence, is refused" {
  source = json.encode(defined([written]))
  expect Progression.from_json(source).ability("write").skill == :writing
  expect Progression.from_json(source.replace("may_be_inferred", "inferable")) fails json.Error {
    ..,
  }

  expect Progression.from_json(source.replace(`"occasions":2`, `"occasions":0`)) fails json.Error {
    path: "evidence.occasions",
    ..,
  }
}

test "a class that could never be suggested is refused" {
  sample = sample_definition()
  expect Progression(Definition {
    ..sample,
    classes: sample.classes.reversed(),
  }) fails ProgressionProblem.class_hidden("speakers", "listeners")

  expect Progression(Definition {
    ..sample,
    classes: [class_needing("top", listening: "toru")],
  }) fails ProgressionProblem.class_needs_empty_level("top", :listening, "toru")
}
