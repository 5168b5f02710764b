// Compares placements on generated progressions with a plain model, and checks the rules in
// NOTES.md. The model reads the teachers' definition and rows, and calls none of the library.

import ./classes { ClassSuggestion }
import ./definition { AbilityDefinition, ClassDefinition, Need }
import ./evidence { Outcome }
import ./findings { Finding, Status }
import ./fixtures { Seen }
import ./generated { Case, Draw }
import ./placing { Placement }
import ./progression { Progression, ProgressionProblem }
import ./skills { Skill }
import ./suggestions { Reason }

// Having no level is -1.
fn rank_of(case: Case, level: Text?) -> Int {
  case.definition.levels.find_where(one => one.name == level) else -1
}

fn ability_named(case: Case, name: Str) -> AbilityDefinition {
  case.definition.abilities.first_where(one => one.name == name) else panic("no such ability")
}

fn abilities_in(case: Case, skill: Skill) -> List<AbilityDefinition> {
  case.definition.abilities.filter(one => one.skill == skill)
}

fn abilities_up_to(case: Case, skill: Skill, level: Text?) -> List<AbilityDefinition> {
  abilities_in(case, skill).filter(one => rank_of(case, one.level) <= rank_of(case, level))
}

fn abilities_needed(case: Case, class: ClassDefinition) -> List<AbilityDefinition> {
  Skill.all.flat_map(skill => abilities_up_to(case, skill, class.needs.at(skill)))
}

fn builds_on(case: Case, harder: AbilityDefinition, simpler: AbilityDefinition) -> Bool {
  harder.prerequisites.any(
    name => name == simpler.name or builds_on(case, ability_named(case, name), simpler)
  )
}

fn model_need(case: Case, ability: AbilityDefinition) -> Need {
  if ability.evidence is some(own) { return own }
  case.definition.levels[rank_of(case, ability.level)].evidence else case.definition.evidence
}

// The ability's rows from the last `days` days.
fn rows_within(case: Case, ability: AbilityDefinition, days: Int) -> List<Seen> {
  case.seen.filter(one => one.ability == ability.name and 0 <= one.age <= days)
}

fn occasion_of(row: Seen) -> (Text, Int, Int) { (row.setting, row.age, row.session) }

// The rows from occasions on which everyone recorded `outcome`.
fn agreed(rows: [Seen], outcome: Outcome) -> List<Seen> {
  rows.filter(
    one => rows.all(other => other.outcome == outcome or occasion_of(other) != occasion_of(one))
  )
}

fn has_enough(rows: [Seen], need: Need) -> Bool {
  Set.of(rows.map(occasion_of)).size >= need.occasions
    and Set.of(rows.map(one => one.setting)).size >= need.settings
}

// The outcome, and how many days back it took to find enough evidence for it.
data Verdict { outcome: Outcome, days: Int }

fn model_verdict(case: Case, ability: AbilityDefinition) -> Verdict? {
  need = model_need(case, ability)
  for days in rows_within(case, ability, case.definition.recent_days).map(one => one.age).sorted() {
    rows = rows_within(case, ability, days)
    match Outcome.all.filter(outcome => has_enough(agreed(rows, outcome), need)) {
      [] => {}
      [outcome] => return Verdict { outcome, days }
      else => return none
    }
  }

  none
}

fn shown_dependents(case: Case, ability: AbilityDefinition) -> List<Text> {
  case.definition.abilities
    .filter(
      other => builds_on(case, other, ability)
        and model_verdict(case, other)?.outcome == Outcome.shown
    )
    .map(other => other.name)
}

fn is_doubted(case: Case, ability: AbilityDefinition) -> Bool {
  rows_within(case, ability, case.definition.recent_days).any(one => one.outcome is :not_yet)
}

fn model_status(case: Case, ability: AbilityDefinition) -> Status {
  if model_verdict(case, ability) is some(verdict) {
    return if verdict.outcome is :shown { :shown } else { :not_yet }
  }

  if ability.may_be_inferred
      and not is_doubted(case, ability)
      and not shown_dependents(case, ability).is_empty() {
    return :inferred
  }

  if not rows_within(case, ability, case.definition.recent_days).is_empty() { return :undecided }
  if rows_within(case, ability, Int.max_value()).is_empty() { :unobserved } else { :out_of_date }
}

fn is_held(case: Case, ability: AbilityDefinition) -> Bool {
  model_status(case, ability) is :shown | :inferred
}

// The highest of the skill's levels up to which every ability passes.
fn model_level(case: Case, skill: Skill, passes: fn(AbilityDefinition) -> Bool) -> Text? {
  var reached: Text? = none
  for level in case.definition.levels {
    abilities = abilities_in(case, skill).filter(one => one.level == level.name)
    if not abilities.all(passes) { break }
    if not abilities.is_empty() { reached = level.name }
  }

  reached
}

fn model_class(case: Case) -> ClassDefinition? {
  case.definition.classes.last_where(
    class => abilities_needed(case, class).all(one => is_held(case, one))
  )
}

// The recent rows that later ones haven't outweighed.
fn standing_rows(case: Case, ability: AbilityDefinition) -> List<Seen> {
  rows_within(case, ability, model_verdict(case, ability)?.days else case.definition.recent_days)
}

// The recent showings, each with the not yets from its day on, if those are all on one day.
fn unconfirmed_rows(case: Case, ability: AbilityDefinition) -> List<Seen> {
  rows = rows_within(case, ability, case.definition.recent_days)
  agreed(rows, :shown).flat_map(showing => {
    misses = agreed(rows, :not_yet).filter(miss => miss.age <= showing.age)
    if Set.of(misses.map(miss => miss.age)).size == 1 { [showing] + misses } else { [] }
  })
}

fn is_one_bad_day(case: Case, ability: AbilityDefinition) -> Bool {
  model_status(case, ability) is :not_yet and not unconfirmed_rows(case, ability).is_empty()
}

fn is_settled(case: Case, ability: AbilityDefinition) -> Bool {
  if model_status(case, ability) is :inferred {
    return shown_dependents(case, ability).any(name => is_settled(case, ability_named(case, name)))
  }

  verdict = model_verdict(case, ability) else return false
  if standing_rows(case, ability).any(one => one.outcome != verdict.outcome) { return false }
  if is_one_bad_day(case, ability) { return false }

  verdict.outcome is :shown
    or case.definition.abilities
      .filter(other => builds_on(case, other, ability))
      .all(harder => agreed(rows_within(case, harder, verdict.days), :shown).is_empty())
}

fn could_be_held(case: Case, ability: AbilityDefinition) -> Bool {
  model_status(case, ability) is not :not_yet or not is_settled(case, ability)
}

fn model_later_classes(case: Case) -> List<ClassDefinition> {
  chosen = case.definition.classes.find_where(class => class == model_class(case)) else -1
  case.definition.classes[chosen + 1..].filter(
    class => abilities_needed(case, class).all(one => could_be_held(case, one))
  )
}

// Each contradiction in a few words, in alphabetical order.
fn model_contradictions(case: Case, ability: AbilityDefinition) -> List<Text> {
  rows = standing_rows(case, ability)
  (showings, misses) = (agreed(rows, :shown), agreed(rows, :not_yet))
  disputed = rows.filter(one => not showings.has(one) and not misses.has(one))
  var flagged = Set.of(disputed.map(one => "disputed at {one.occasion().name}")).keys()
  if showings.any(showing => misses.any(miss => miss.age <= showing.age))
      or is_one_bad_day(case, ability) {
    flagged.push("slipped")
  }

  if is_doubted(case, ability)
      and not is_held(case, ability)
      and not shown_dependents(case, ability).is_empty() {
    flagged.push("harder shown")
  }

  flagged.sorted()
}

// Why the ability should be observed next, or none if it shouldn't.
fn model_reason(case: Case, ability: AbilityDefinition) -> Reason? {
  if is_settled(case, ability) { return none }
  if not model_contradictions(case, ability).is_empty() { return :contradiction }

  so_far = abilities_up_to(case, ability.skill, ability.level)
  if not so_far.all(one => could_be_held(case, one)) { return none }

  rows = rows_within(case, ability, case.definition.recent_days)
  has_begun = rows.any(one => rows.all(other => other.outcome is :shown or other.age > one.age))
  is_due = so_far.all(one => one.level == ability.level or is_held(case, one))
  if not is_due and not has_begun { return none }

  var open = model_later_classes(case)
  if model_class(case) is some(chosen) { open.push(chosen) }
  if open.any(class => abilities_needed(case, class).has(ability)) { :class } else { :level }
}

fn finding_for(result: Placement, ability: AbilityDefinition) -> Finding {
  result.skills.at(ability.skill).abilities.first_where(one => one.ability == ability.name)
    else panic("every ability has a finding")
}

test "statuses, levels and the class match the model" (draw: Draw) {
  for case in draw.cases() {
    result = case.placed()
    for skill in Skill.all {
      profile = result.skills.at(skill)
      expect profile.abilities.map(finding => (finding.ability, finding.status))
        == abilities_in(case, skill).map(ability => (ability.name, model_status(case, ability)))
      expect profile.level?.name == model_level(case, skill, one => is_held(case, one))
    }

    expect result.class.name == model_class(case)?.name
  }
}

test "what's settled, ruled out and marked as inferred matches the model" (draw: Draw) {
  for case in draw.cases() {
    result = case.placed()
    for ability in case.definition.abilities {
      finding = finding_for(result, ability)
      expect finding.is_settled == is_settled(case, ability)
      expect shown_dependents(case, ability).any(name => name == finding.inferred_from)
        == (model_status(case, ability) is :inferred)
    }

    for skill in Skill.all {
      profile = result.skills.at(skill)
      level = model_level(case, skill, one => is_held(case, one))
      could_reach = model_level(case, skill, one => could_be_held(case, one))
      counted = abilities_up_to(case, skill, level)
      expect profile.could_reach?.name == could_reach
      expect profile.rests_on_inference == counted.any(one => model_status(case, one) is :inferred)
      expect profile.is_settled
        == (level == could_reach and counted.all(one => is_settled(case, one)))
    }

    needed = if model_class(case) is some(class) { abilities_needed(case, class) } else { [] }
    later = model_later_classes(case)
    expect result.class == ClassSuggestion {
      name: model_class(case)?.name,
      rests_on_inference: needed.any(one => model_status(case, one) is :inferred),
      could_move_to: later.map(class => class.name),
      is_settled: later.is_empty() and needed.all(one => is_settled(case, one)),
    }
  }
}

test "contradictions match the model, and name the evidence that they're about" (draw: Draw) {
  for case in draw.cases() {
    result = case.placed()
    for ability in case.definition.abilities {
      rows = standing_rows(case, ability)
      var flagged = List<Text>()
      for contradiction in finding_for(result, ability).contradictions {
        match contradiction {
          :teachers_disagree(piece) => {
            there = rows.filter(one => one.occasion() == piece.occasion)
            expect Set.of(there.map(one => (one.teacher, one.outcome))) == Set.of(
              piece.shown_by.map(name => (name, Outcome.shown))
                + piece.not_yet_by.map(name => (name, Outcome.not_yet))
            )
            flagged.push("disputed at {piece.occasion.name}")
          }
          :slipped(slip) => {
            open = if is_one_bad_day(case, ability) {
              rows + unconfirmed_rows(case, ability)
            } else {
              rows
            }

            expect agreed(open, :shown).any(one => one.occasion() == slip.shown)
            expect agreed(open, :not_yet).any(one => one.occasion() == slip.not_yet)
            expect slip.shown.date <= slip.not_yet.date
            flagged.push("slipped")
          }
          :harder_shown(harder) => {
            expect shown_dependents(case, ability).has(harder.ability)
            flagged.push("harder shown")
          }
        }
      }

      expect flagged.sorted() == model_contradictions(case, ability)
    }
  }
}

test "the abilities to observe next, their reasons and their order match the model" (draw: Draw) {
  for case in draw.cases() {
    suggested = case.placed().observe_next
    expected = case.definition.abilities.filter_map(
      one => (one.name, one.skill, try model_reason(case, one))
    )
    expect suggested.size == expected.size
    expect Set.of(suggested.map(next => (next.ability, next.skill, next.settles)))
      == Set.of(expected)

    order = suggested.map(next => {
      (Int(next.settles), rank_of(case, ability_named(case, next.ability).level), next.occasions)
    })

    expect order.is_sorted()
  }
}

test "the generated progressions reach every status, settled or not, and every contradiction" {
  var reached = Set<Text>()
  for seed in 0..30 {
    for case in Draw { steps: [], seed: u64(seed) }.cases() {
      for ability in case.definition.abilities {
        status = model_status(case, ability)
        reached.add(
          if is_settled(case, ability) { "settled {status.label}" } else { "{status.label}" }
        )
        reached.extend(model_contradictions(case, ability).map(words => "{words.cut(' ').0}"))
        is_unanimous = standing_rows(case, ability).all(one => one.outcome is :not_yet)
        if status is :not_yet and is_unanimous and not is_settled(case, ability) {
          reached.add(if is_one_bad_day(case, ability) { "bad day" } else { "overtaken" })
        }
      }
    }
  }

  expect reached.keys().sorted().join(", ")
    == "bad day, disputed, harder, inferred, not observed, not yet, out of date, overtaken, "
      + "settled inferred, settled not yet, settled shown, shown, slipped, undecided"
}

test "one more prerequisite is refused only across skills, up a level or in a circle" (
  draw: Draw,
  first: u8,
  second: u8,
) {
  for case in draw.cases() {
    var changed = copy case.definition
    at = Int(first) % changed.abilities.size
    harder = case.definition.abilities[at]
    simpler = case.definition.abilities[Int(second) % changed.abilities.size]
    changed.abilities[at].prerequisites.push(simpler.name)

    if simpler.skill != harder.skill {
      expect Progression(changed) fails ProgressionProblem.prerequisite_in_other_skill(_, _)
    } else if rank_of(case, simpler.level) > rank_of(case, harder.level) {
      expect Progression(changed) fails ProgressionProblem.prerequisite_at_higher_level(_, _)
    } else if simpler == harder or builds_on(case, simpler, harder) {
      expect Progression(changed) fails ProgressionProblem.circular_prerequisites(_)
    } else {
      expect Progression(changed) succeeds
    }
  }
}

fn summary(result: Placement) -> Text {
  skills = Skill.all.map(skill => {
    result.skills.at(skill).abilities
      .map(one => (one.status, one.is_settled, one.contradictions.size))
  })

  "{skills} {result.class} {result.observe_next}"
}

test "the order of the records, and more teachers who agree, change nothing" (draw: Draw) {
  for case in draw.cases() {
    echoed = case.seen.reversed() + case.seen.map(one => Seen { ..one, teacher: "Ana" })
    expect summary(Case { ..case, seen: echoed }.placed()) == summary(case.placed())
  }
}

test "no other skill's observations change a skill's profile" (draw: Draw) {
  for case in draw.cases() {
    result = case.placed()
    for skill in Skill.all {
      own = case.seen.filter(one => ability_named(case, one.ability).skill == skill)
      expect Case { ..case, seen: own }.placed().skills.at(skill) == result.skills.at(skill)
    }
  }
}

test "showing an ability as often as suggested settles it, and less doesn't" (draw: Draw) {
  for case in draw.cases() {
    for next in case.placed().observe_next {
      ability = ability_named(case, next.ability)
      var more = copy case
      for age in 0..next.occasions {
        before = finding_for(more.placed(), ability)
        expect not (before.status is :shown and before.is_settled)

        setting = if age < next.new_settings { next.untried_settings[age] } else { "class" }
        more.seen.push(fixtures.shown(next.ability, setting, age))
      }

      after = finding_for(more.placed(), ability)
      expect after.status is :shown and after.is_settled
    }
  }
}

// Enough not yets to decide the ability, all on one day that's after every other observation.
fn bad_day(case: Case, ability: AbilityDefinition) -> List<Seen> {
  need = model_need(case, ability)
  settings = case.definition.settings
  List.filled_by(max(need.occasions, need.settings), session => {
    Seen { ..fixtures.not_yet(ability.name, settings[session % settings.size], 3), session }
  })
}

test "one bad day after a good run is flagged and looked into, and rules nothing out" (draw: Draw) {
  for case in draw.cases() {
    before = case.placed()
    for ability in case.definition.abilities {
      finding = finding_for(before, ability)
      if finding.status is not :shown or not finding.is_settled { continue }

      after = Case { ..case, seen: case.seen + bad_day(case, ability) }.placed()
      expect finding_for(after, ability).contradictions.any(found => found is :slipped(_))
      expect after.observe_next.any(next => next.ability == ability.name)
      expect after.skills.at(ability.skill).could_reach
        == before.skills.at(ability.skill).could_reach
    }
  }
}

test "whatever is settled stands, however badly whatever is unsettled turns out" (draw: Draw) {
  for case in draw.cases() {
    before = case.placed()
    open = case.definition.abilities.filter(one => not finding_for(before, one).is_settled)
    after = Case { ..case, seen: case.seen + open.flat_map(one => bad_day(case, one)) }.placed()

    for ability in case.definition.abilities {
      finding = finding_for(before, ability)
      expect not finding.is_settled or finding_for(after, ability).status == finding.status
    }

    expect not before.class.is_settled or after.class.name == before.class.name
    for skill in Skill.all {
      profile = before.skills.at(skill)
      expect not profile.is_settled or after.skills.at(skill).level == profile.level
    }
  }
}

test "following the suggestions settles every placement" (draw: Draw, can_do: [Bool; 8]) {
  for start in draw.cases() {
    var case = copy start, result = case.placed(), observed = Set<Text>()
    settings = start.definition.settings
    while result.observe_next.first() is some(next) {
      // No ability has to be returned to more than once.
      is_new = observed.add(next.ability)
      expect is_new or observed.add("{next.ability} again")

      at = start.definition.abilities.find_where(one => one.name == next.ability)
        else panic("no such ability")
      need = model_need(start, start.definition.abilities[at])
      for session in 0..max(need.occasions, need.settings) {
        case.seen.push(Seen {
          ability: next.ability,
          outcome: if can_do[at] { :shown } else { :not_yet },
          setting: settings[session % settings.size],
          age: if is_new { 6 } else { 5 },
          teacher: "Mere",
          session,
        })
      }

      result = case.placed()
    }

    expect result.class.is_settled and Skill.all.all(skill => result.skills.at(skill).is_settled)
  }
}
