// Generated progressions, and generated observations on them.

import random { Rng }
import ./definition { AbilityDefinition, ClassDefinition, Definition, LevelDefinition, Need }
import ./evidence { Outcome }
import ./fixtures { Seen, sample_definition }
import ./placing { Placement }
import ./skills { Skill, by_skill }

pub data Case { definition: Definition, seen: List<Seen> }

pub fn Case.placed(self) -> Placement { fixtures.placed(@seen, @definition) }

// The steps make a case on the sample progression, which shrinks well if it fails. The seed makes
// the others, each on a progression of its own.
pub data Draw { steps: List<Step>, seed: u64 }

pub fn Draw.cases(self) -> List<Case> {
  var rng = random.new(@seed)
  var cases: List<Case> = [Case { definition: sample_definition(), seen: seen_in(@steps) }]
  for size in 1..=8 {
    definition = random_definition(edit rng, size)
    cases.push(Case { definition, seen: random_observations(edit rng, definition) })
  }

  cases
}

// There are few of each thing, so that observations often overlap. The ages include a day that's
// still to come, and the days on each side of the sample's limit of 100.
pub type Subject = greet | chat | orate | hear | follow | spell
pub type Place = class | marae | home
pub type Teacher = mere | tama

pub table Age | days: Int {
  future      | -1
  week        | 7
  month       | 30
  season      | 60
  last        | 100
  too_old     | 101
}

// One or more observations of the same outcome, since it takes several to decide anything.
pub data Step {
  subject: Subject,
  outcome: Outcome,
  teacher: Teacher,
  first: (Place, Age),
  second: (Place, Age)?,
}

fn seen_in(steps: [Step]) -> List<Seen> {
  var seen = List<Seen>()
  for step in steps {
    for (place, age) in [step.first, step.second else step.first] {
      seen.push(Seen {
        ability: step.subject.name,
        outcome: step.outcome,
        setting: place.name,
        age: age.days,
        teacher: step.teacher.name,
      })
    }
  }

  seen
}

fn pick<T: Copy + Owned>(edit rng: Rng, choices: [T]) -> T { choices[rng.below(choices.size)] }

// A need may ask for more settings than occasions.
fn random_need(edit rng: Rng, settings: [Text]) -> Need {
  Need { occasions: 1 + rng.below(3), settings: 1 + rng.below(settings.size) }
}

fn maybe_need(edit rng: Rng, settings: [Text]) -> Need? {
  if rng.below(3) == 0 { random_need(edit rng, settings) } else { none }
}

fn random_definition(edit rng: Rng, ability_count: Int) -> Definition {
  settings = Place.all[..1 + rng.below(3)].map(place => "{place.name}")
  levels = List.filled_by(1 + rng.below(4), rank => {
    LevelDefinition { name: "level {rank}", evidence: maybe_need(edit rng, settings) }
  })

  // Most abilities are in one skill, so that it has chains, forks and several at one level.
  main_skill = pick(edit rng, Skill.all)
  ranks = List.filled_by(ability_count, _ => rng.below(levels.size)).sorted()
  var abilities = List<AbilityDefinition>()
  for number, rank in ranks {
    skill = if rng.below(2) == 0 { main_skill } else { pick(edit rng, Skill.all) }
    simpler = abilities.filter(other => other.skill == skill and rng.below(2) == 0)
    abilities.push(AbilityDefinition {
      name: "ability {number}",
      skill,
      level: levels[rank].name,
      prerequisites: simpler.map(other => other.name),
      may_be_inferred: rng.below(3) > 0,
      evidence: maybe_need(edit rng, settings),
    })
  }

  rng.shuffle(edit abilities)
  Definition {
    settings,
    recent_days: pick(edit rng, [12, 40, 400]),
    evidence: random_need(edit rng, settings),
    levels,
    abilities,
    classes: random_classes(edit rng, abilities),
  }
}

// There may be no class, or none for beginners.
fn random_classes(edit rng: Rng, abilities: [AbilityDefinition]) -> List<ClassDefinition> {
  var classes = List<ClassDefinition>()
  for number in 0..rng.below(6) {
    asked = abilities.filter(_ => rng.below(6) <= number)
    needs = by_skill(
      skill => asked.first_where(ability => ability.skill == skill).map(ability => ability.level)
    )

    // The levels' names sort as their ranks do.
    needs_more = classes.all(earlier => {
      Skill.all.any(skill => (needs.at(skill) else "") > (earlier.needs.at(skill) else ""))
    })

    if needs_more {
      classes.push(ClassDefinition { name: "class {number}", needs })
    }
  }

  classes
}

// The last week is left free, for tests that go on to follow the suggestions.
fn random_observations(edit rng: Rng, definition: Definition) -> List<Seen> {
  limit = definition.recent_days
  var seen = List<Seen>()
  for ability in definition.abilities {
    if rng.below(4) == 0 { continue }
    shown_in_ten = pick(edit rng, [0, 2, 5, 8, 10, 10])
    for _ in 0..1 + rng.below(10) {
      seen.push(Seen {
        ability: ability.name,
        outcome: if rng.below(10) < shown_in_ten { :shown } else { :not_yet },
        setting: pick(edit rng, definition.settings),
        age: pick(edit rng, [-1, 7, 8, 9, limit - 2, limit - 1, limit, limit + 1]),
        session: rng.below(2),
        teacher: pick(edit rng, Teacher.all).name,
      })
    }
  }

  rng.shuffle(edit seen)
  seen
}
