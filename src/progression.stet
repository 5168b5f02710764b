// A community's progression, once it has been checked and its names have been looked up.

import graph
import json
import ./definition { AbilityDefinition, ClassDefinition, Definition, Need, Positive }
import ./names { Index, NameProblem, key }
import ./skills { BySkill, Skill, by_skill }

// A level's position in the progression. The lowest is 0.
pub type Rank = Size

pub data Level { rank: Rank, name: Text }

pub data Ability {
  name: Text,
  description: Text,
  skill: Skill,
  level: Level,
  need: Need,
  may_be_inferred: Bool,
  // Where the abilities that build on this one, directly or through others, are in its strand.
  harder: List<Size> = [],
}

pub data Requirement { skill: Skill, level: Level }
pub data Class { name: Text, requirements: List<Requirement> }

pub type Progression {
  pub readonly settings: List<Text>,
  pub readonly recent_days: Positive,
  // Each skill's abilities, in the teachers' order.
  pub readonly strands: BySkill<List<Ability>>,
  pub readonly classes: List<Class>,
  setting_index: Index,
  ability_index: Index,
  abilities: List<Ability>,
}
  // The index lists each ability's name at its position.
  claim @ability_index.keys().size == @abilities.size
  claim every at, ability in @abilities { @ability_index.keys()[at] == key(ability.name) }
  // So does the settings' index.
  claim @setting_index.keys().size == @settings.size
  claim every at, setting in @settings { @setting_index.keys()[at] == key(setting) }
  // Each ability is in its own skill's strand, and in no other.
  claim every skill: Skill {
    @strands.at(skill) == @abilities.filter(ability => ability.skill == skill)
  }

pub type ProgressionProblem =
  | too_few_settings(ability: Text)
  | prerequisite_in_other_skill(ability: Text, prerequisite: Text)
  | prerequisite_at_higher_level(ability: Text, prerequisite: Text)
  | circular_prerequisites(abilities: List<Text>)
  | class_needs_empty_level(class: Text, skill: Skill, level: Text)
  | class_hidden(class: Text, later: Text)

pub ProgressionProblem is Shown {
  fn text(self) -> Text {
    match self {
      :too_few_settings(ability) => "\"{ability}\" needs more settings than are listed"
      :prerequisite_in_other_skill(ability, prerequisite) =>
        "\"{ability}\" can't build on \"{prerequisite}\", which is in another skill"
      :prerequisite_at_higher_level(ability, prerequisite) =>
        "\"{ability}\" can't build on \"{prerequisite}\", which is at a higher level"
      :circular_prerequisites(abilities) => "prerequisites go in a circle: {abilities.join(", ")}"
      :class_needs_empty_level(class, skill, level) =>
        "\"{class}\" needs \"{level}\", which has no {skill.name} abilities"
      :class_hidden(class, later) =>
        "\"{class}\" would never be suggested, since \"{later}\" comes later and needs no more"
    }
  }
}

// Unknown fields are refused, so that a misspelled rule isn't silently ignored.
pub fn Progression.from_json(source: [u8]) -> Progression
    fails NameProblem | ProgressionProblem | json.Error {
  Progression(json.decode_strict<Definition>(source))
}

spec fn is_as_written(
  ability: Ability,
  written: AbilityDefinition,
  definition: Definition,
) -> Bool {
  level = definition.levels.get(ability.level.rank) else return false
  ability.name == written.name
    and ability.skill == written.skill
    and ability.level.name == level.name
    and ability.may_be_inferred == written.may_be_inferred
    and ability.need == match (written.evidence, level.evidence) {
      (some(own), _) => own
      (none, some(of_level)) => of_level
      (none, none) => definition.evidence
    }
}

// `levels` has the key of each level's name, by its rank.
spec fn needs_as_written(class: Class, written: ClassDefinition, levels: [Text]) -> Bool {
  opaque
  class.name == written.name
    and every skill: Skill {
      written.needs.at(skill) is none or any needed in class.requirements { needed.skill == skill }
    }
    and every needed in class.requirements { is_needed(needed, written, levels) }
}

spec fn is_needed(needed: Requirement, written: ClassDefinition, levels: [Text]) -> Bool {
  written.needs.at(needed.skill) is some(name) and levels.get(needed.level.rank) == key(name)
}

pub fn Progression.new(definition: Definition) -> Progression
    fails NameProblem | ProgressionProblem {
  // Each ability has the skill, the level, the permission and the need that the teachers wrote.
  claim if succeeds {
    result.recent_days == definition.recent_days
      and result.abilities.size == definition.abilities.size
      and every at, written in definition.abilities {
        ability = result.abilities[at]
        is_as_written(ability, written, definition)
          and key(ability.level.name) == key(written.level)
      }
  }

  // Each class is in the teachers' order, and needs just the levels that they wrote.
  claim if succeeds {
    result.classes.size == definition.classes.size and every at, written in definition.classes {
      needs_as_written(result.classes[at], written, definition.levels.map(level => key(level.name)))
    }
  }

  setting_index = Index.of(:setting, definition.settings)
  level_index = Index.of(:level, definition.levels.map(level => level.name))
  ability_index = Index.of(:ability, definition.abilities.map(ability => ability.name))

  var abilities = definition.abilities.map(written => resolve(written, definition, level_index))
  prove every at, written in definition.abilities {
    is_as_written(abilities[at], written, definition)
      and key(abilities[at].level.name) == key(written.level)
  }

  prerequisites = definition.abilities.map(written => {
    written.prerequisites.map(name => Int(ability_index.position(name)))
  })

  link_prerequisites(edit abilities, prerequisites)

  _ = Index.of(:class, definition.classes.map(class => class.name))
  classes = definition.classes.map(written => resolve_class(written, abilities, level_index))
  check_class_order(classes)

  Progression {
    settings: definition.settings,
    recent_days: definition.recent_days,
    strands: by_skill(skill => abilities.filter(ability => ability.skill == skill)),
    classes,
    setting_index,
    ability_index,
    abilities,
  }
}

// Returns the setting's name as the progression spells it.
internal fn Progression.setting(self, name: Str) -> Str {
  claim if succeeds { @settings.has(result) and key(result) == key(name) }

  @settings[@setting_index.position(name)]
}

internal spec fn Progression.ability_keys(self) -> [Text] { @ability_index.keys() }

internal fn Progression.ability(self, name: Str) -> read Ability {
  claim succeeds == @ability_keys().has(key(name))
  claim if succeeds { key(result.name) == key(name) }

  @abilities[@ability_index.position(name)]
}

fn resolve(written: AbilityDefinition, definition: Definition, level_index: Index) -> Ability {
  claim if succeeds {
    is_as_written(result, written, definition)
      and result.level.rank < level_index.keys().size
      and level_index.keys()[result.level.rank] == key(written.level)
  }

  rank = level_index.position(written.level)
  level = definition.levels[rank]
  need = written.evidence else level.evidence else definition.evidence
  if need.settings > definition.settings.size {
    fail ProgressionProblem.too_few_settings(written.name)
  }

  Ability {
    name: written.name,
    description: written.description,
    skill: written.skill,
    level: Level { rank, name: level.name },
    need,
    may_be_inferred: written.may_be_inferred,
  }
}

// Fills in each ability's `harder`, given the positions of each one's direct prerequisites.
fn link_prerequisites(edit abilities: List<Ability>, prerequisites: [List<Int>]) {
  claim abilities.size == (old abilities).size
  claim every at, ability in abilities {
    ability == Ability { ..(old abilities)[at], harder: ability.harder }
  }

  for at, ability in abilities {
    for simpler in prerequisites[at] { check_prerequisite(ability, abilities[simpler]) }
  }

  builds_on = graph.Graph.of_lists(prerequisites)
  _ = builds_on.reverse_toposort() catch cycle {
    fail ProgressionProblem.circular_prerequisites(cycle.nodes.map(at => abilities[at].name))
  }

  var strand_sizes = by_skill(_ => Size(0))
  for at in 0..abilities.size {
    edit place_in_strand = strand_sizes.at(abilities[at].skill)

    // allow(slow-guard): the search itself visits more than the check of where it starts.
    for simpler, is_reached in builds_on.reached(prerequisites[at]) {
      if is_reached { abilities[simpler].harder.push(place_in_strand) }
    }

    place_in_strand += 1
  }
}

fn check_prerequisite(ability: Ability, prerequisite: Ability) {
  // Inference follows prerequisites, so this would let one skill decide a level in another.
  if prerequisite.skill != ability.skill {
    fail ProgressionProblem.prerequisite_in_other_skill(ability.name, prerequisite.name)
  }

  if prerequisite.level.rank > ability.level.rank {
    fail ProgressionProblem.prerequisite_at_higher_level(ability.name, prerequisite.name)
  }
}

fn resolve_class(written: ClassDefinition, abilities: [Ability], level_index: Index) -> Class {
  claim if succeeds { needs_as_written(result, written, level_index.keys()) }

  var requirements = List<Requirement>()
  for done, skill in Skill.all {
    invariant every earlier in Skill.all[..done] {
      written.needs.at(earlier) is none or any needed in requirements { needed.skill == earlier }
    }

    name = written.needs.at(skill) else continue
    rank = level_index.position(name)
    ability = abilities.first_where(
      ability => ability.skill == skill and ability.level.rank == rank
    ) else fail ProgressionProblem.class_needs_empty_level(written.name, skill, name)
    requirements.push(Requirement { skill, level: ability.level })
  }

  Class { name: written.name, requirements }
}

// If classes were listed from the most advanced down, everyone would be sent to the beginners'.
fn check_class_order(classes: [Class]) {
  for at, class in classes {
    later = classes[at + 1..].first_where(other => needs_no_more(other, class)) else continue
    fail ProgressionProblem.class_hidden(class.name, later.name)
  }
}

fn needs_no_more(class: Class, than: Class) -> Bool {
  class.requirements.all(needed => {
    than.requirements.any(met => met.skill == needed.skill and met.level.rank >= needed.level.rank)
  })
}
