// Compares placements of generated observations with a plain model, and checks the rules in
// NOTES.md.

import ./definition { AbilityDefinition, Need }
import ./evidence { Outcome }
import ./findings { Status }
import ./fixtures { Seen, placed, sample_definition }
import ./placement { Placement }
import ./skills { Skill }

// There are few of each thing, so that observations often overlap. The ages include a day that's
// still to come, and the days on each side of the sample's limit of 100.
type Subject = greet | chat | orate | hear | follow | spell
type Place = class | marae | home
type Teacher = mere | tama

table Age | days: Int {
  future  | -1
  week    | 7
  month   | 30
  season  | 60
  last    | 100
  too_old | 101
}

// One or more observations of the same outcome, since it takes several to decide anything.
data Step {
  subject: Subject,
  outcome: Outcome,
  teacher: Teacher,
  first: (Place, Age),
  second: (Place, Age)?,
}

fn seen_in(steps: [Step]) -> List<Seen> {
  var seen = List<Seen>()
  for step in steps {
    for (place, age) in [step.first, step.second else step.first] {
      seen.push(Seen {
        ability: step.subject.name,
        outcome: step.outcome,
        setting: place.name,
        age: age.days,
        teacher: step.teacher.name,
      })
    }
  }

  seen
}

const sample = sample_definition()

fn model_need(ability: AbilityDefinition) -> Need {
  Need { occasions: 2, settings: if ability.level == "tahi" { 1 } else { 2 } }
}

// Whether the occasions of the last `days` days, on which everyone recorded `outcome`, are enough.
fn has_enough(seen: [Seen], ability: AbilityDefinition, outcome: Outcome, days: Int) -> Bool {
  own = seen.filter(one => one.ability == ability.name and 0 <= one.age <= days)
  agreed = own.filter(one => {
    own.all(
      other => other.age != one.age or other.setting != one.setting or other.outcome == outcome
    )
  })

  Set.of(agreed.map(one => (one.setting, one.age))).size >= model_need(ability).occasions
    and Set.of(agreed.map(one => one.setting)).size >= model_need(ability).settings
}

fn model_decision(seen: [Seen], ability: AbilityDefinition) -> Outcome? {
  for days in [7, 30, 60, 100] {
    match Outcome.all.filter(outcome => has_enough(seen, ability, outcome, days)) {
      [] => {}
      [only] => return only
      else => return none
    }
  }

  none
}

fn has_shown_dependent(seen: [Seen], ability: AbilityDefinition) -> Bool {
  sample.abilities.any(other => {
    other.prerequisites.has(ability.name)
      and (model_decision(seen, other) == Outcome.shown or has_shown_dependent(seen, other))
  })
}

fn model_status(seen: [Seen], ability: AbilityDefinition) -> Status {
  if model_decision(seen, ability) is some(outcome) {
    return if outcome is :shown { :shown } else { :not_yet }
  }

  past = seen.filter(one => one.ability == ability.name and one.age >= 0)
  recent = past.filter(one => one.age <= 100)
  is_doubted = recent.any(one => one.outcome is :not_yet)
  if ability.may_be_inferred and not is_doubted and has_shown_dependent(seen, ability) {
    return :inferred
  }

  if past.is_empty() { :unobserved } else if recent.is_empty() { :out_of_date } else { :undecided }
}

fn model_level(seen: [Seen], skill: Skill) -> Text? {
  var reached: Text? = none
  for level in sample.levels {
    for ability in sample.abilities.filter(one => one.skill == skill and one.level == level.name) {
      if model_status(seen, ability) is not :shown | :inferred { return reached }
    }

    if sample.abilities.any(one => one.skill == skill and one.level == level.name) {
      reached = level.name
    }
  }

  reached
}

fn model_class(seen: [Seen]) -> Text {
  if model_level(seen, :listening) != "rua" { return "beginners" }
  if (model_level(seen, :speaking) else "") is "rua" | "toru" { "speakers" } else { "listeners" }
}

test "statuses, levels and the class match the model" (steps: List<Step>) {
  seen = seen_in(steps)
  result = placed(seen)
  for skill in Skill.all {
    abilities = sample.abilities.filter(ability => ability.skill == skill)
    expect result.skills.at(skill).abilities.map(finding => finding.status)
      == abilities.map(ability => model_status(seen, ability))
    expect result.skills.at(skill).level?.name == model_level(seen, skill)
  }

  expect result.class.name == model_class(seen)
}

fn summary(result: Placement) -> Text {
  skills = Skill.all.map(skill => {
    result.skills.at(skill).abilities
      .map(one => (one.status, one.is_settled, one.contradictions.size))
  })

  "{skills} {result.class} {result.observe_next}"
}

test "the order of the records, and more teachers who agree, change nothing" (steps: List<Step>) {
  seen = seen_in(steps)
  echoed = seen.reversed() + seen.map(one => Seen { ..one, teacher: "Ana" })
  expect summary(placed(echoed)) == summary(placed(seen))
}

test "no writing changes the speaking profile" (steps: List<Step>, writing: List<Step>) {
  more = steps + writing.map(step => Step { ..step, subject: :spell })
  expect placed(seen_in(more)).skills.speaking == placed(seen_in(steps)).skills.speaking
}

test "showing an ability as often as suggested settles it, and less doesn't" (steps: List<Step>) {
  seen = seen_in(steps)
  for next in placed(seen).observe_next {
    var more = copy seen
    for age in 0..next.occasions {
      before =
        placed(more).skills.at(next.skill).abilities.first_where(one => one.ability == next.ability)
      expect before is some(finding) and not (finding.status is :shown and finding.is_settled)

      setting = if age < next.new_settings { next.untried_settings[age] } else { "class" }
      more.push(fixtures.shown(next.ability, setting, age))
    }

    after =
      placed(more).skills.at(next.skill).abilities.first_where(one => one.ability == next.ability)
    expect after is some(finding) and finding.status is :shown and finding.is_settled
  }
}

test "following the suggestions settles every placement" (
  steps: List<Step>,
  can_do: List<Subject>,
) {
  var seen = seen_in(steps), result = placed(seen), observed = Set<Text>()
  while result.observe_next.first() is some(next) {
    // No ability has to be returned to more than once.
    is_new = observed.add(next.ability)
    expect is_new or observed.add("{next.ability} again")

    outcome = if can_do.any(one => one.name == next.ability) { Outcome.shown } else { :not_yet }
    age = 6 - (if is_new { 0 } else { 1 })
    for setting in ["class", "marae"] {
      seen.push(Seen { ability: next.ability, outcome, setting, age, teacher: "Mere" })
    }

    result = placed(seen)
  }

  expect result.class.is_settled and Skill.all.all(skill => result.skills.at(skill).is_settled)
}
