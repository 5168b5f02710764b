// A small office for the tests to share.

import time
import ./definition { AbilityDefinition, ClassDefinition, Definition, LevelDefinition, Need }
import ./evidence { Occasion, Outcome }
import ./placing { Placement, place }
import ./progression { Progression }
import ./records { Observation, Records }
import ./skills { BySkill }

pub const today = time.Date { year: 2027, month: 1, day: 7 }

pub fn days_ago(days: Int) -> time.Date { today.plus_days(-days) else panic("no such date") }

// Speaking has a chain of prerequisites, reading has no abilities, and writing skips a level.
pub fn sample_definition() -> Definition {
  Definition {
    settings: ["class", "marae", "home"],
    recent_days: 100,
    evidence: Need { occasions: 2, settings: 2 },
    levels: [
      LevelDefinition { name: "tahi", evidence: Need { occasions: 2, settings: 1 } },
      LevelDefinition { name: "rua" },
      LevelDefinition { name: "toru" },
    ],
    abilities: [
      AbilityDefinition { name: "hear", skill: :listening, level: "tahi", may_be_inferred: true },
      AbilityDefinition {
        name: "follow",
        skill: :listening,
        level: "rua",
        prerequisites: ["hear"],
      },
      AbilityDefinition { name: "greet", skill: :speaking, level: "tahi", may_be_inferred: true },
      AbilityDefinition { name: "chat", skill: :speaking, level: "rua", prerequisites: ["greet"] },
      AbilityDefinition { name: "orate", skill: :speaking, level: "toru", prerequisites: ["chat"] },
      AbilityDefinition { name: "spell", skill: :writing, level: "tahi" },
      AbilityDefinition { name: "compose", skill: :writing, level: "toru" },
    ],
    classes: [
      class_needing("beginners"),
      class_needing("listeners", listening: "rua"),
      class_needing("speakers", listening: "rua", speaking: "rua"),
    ],
  }
}

const sample = sample_definition()

pub fn class_needing(
  name: Str,
  listening: Text? = none,
  speaking: Text? = none,
) -> ClassDefinition {
  ClassDefinition { name, needs: BySkill { listening, speaking, reading: none, writing: none } }
}

pub fn occasion_at(setting: Str, age: Int) -> Occasion {
  Occasion { name: "{setting} {age}", date: days_ago(age), setting }
}

// An observation of Hēmi, `age` days ago. Sessions are separate occasions in one day and setting.
pub data Seen {
  ability: Text,
  outcome: Outcome,
  setting: Text,
  age: Int,
  teacher: Text,
  session: Int = 0,
}

pub fn Seen.occasion(self) -> Occasion {
  first = occasion_at(@setting, @age)
  if @session == 0 {
    first
  } else {
    Occasion { ..first, name: "{first.name}, session {@session}" }
  }
}

pub fn shown(ability: Str, setting: Str, age: Int, teacher: Str = "Mere") -> Seen {
  Seen { ability, outcome: :shown, setting, age, teacher }
}

pub fn not_yet(ability: Str, setting: Str, age: Int, teacher: Str = "Mere") -> Seen {
  Seen { ability, outcome: :not_yet, setting, age, teacher }
}

pub fn records_of(all_seen: [Seen], definition: Definition = sample) -> Records {
  var office = Records(Progression(definition)), listed = Set<Text>()
  office.add_learner("Hēmi")
  for seen in all_seen {
    occasion = seen.occasion()
    if listed.add(occasion.name) { office.add_occasion(occasion) }
    office.observe(Observation {
      learner: "Hēmi",
      ability: seen.ability,
      outcome: seen.outcome,
      occasion: occasion.name,
      teacher: seen.teacher,
    })
  }

  office
}

pub fn placed(seen: [Seen], definition: Definition = sample) -> Placement {
  office = records_of(seen, definition)
  place(office.progression, office.learner("Hēmi"), today)
}

// Enough evidence to decide any of the sample's abilities.
pub fn decided(ability: Str, outcome: Outcome) -> List<Seen> {
  [Seen { ..shown(ability, "class", 20), outcome }, Seen { ..shown(ability, "marae", 10), outcome }]
}
