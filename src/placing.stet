// Puts a learner's levels, class and suggestions together, with the rules that span them.

import json { Json }
import time
import ./classes { ClassSuggestion }
import ./findings { find_all, is_shown_above, is_supported, pieces_of }
import ./levels { SkillProfile, profile_skill }
import ./names { key }
import ./progression { Progression }
import ./records { Learner, Mark, Records }
import ./skills { BySkill, Skill, by_skill }
import ./suggestions { Suggestion, something_is_due }
import ./weighing { Window }

pub data Placement {
  learner: Text,
  on: time.Date,
  skills: BySkill<SkillProfile>,
  class: ClassSuggestion,
  observe_next: List<Suggestion>,
  // The occasions that were left out because they're after `on`, perhaps through a mistyped date.
  later_occasions: List<Text>,
}

pub Placement is Json

// Places the learner as of the day `on`. Occasions after that day are left out.
pub fn place(progression: Progression, learner: Learner, on: time.Date) -> Placement {
  // Each ability is reported with a status that its own evidence supports.
  claim every skill: Skill {
    found = result.skills.at(skill).abilities
    found.size == progression.strands.at(skill).size
      and every at, ability in progression.strands.at(skill) {
        pieces = pieces_of(learner.histories.at(skill), ability)
        is_supported(found[at], ability, pieces, Window {
          today: on,
          recent_days: progression.recent_days,
        })
      }
  }

  // The placement is this learner's, and each finding has its own ability's name and level.
  claim result.learner == learner.name
  claim every skill: Skill {
    every at, ability in progression.strands.at(skill) {
      finding = result.skills.at(skill).abilities[at]
      finding.ability == ability.name and finding.level == ability.level
    }
  }

  // An ability that nobody has observed is never reported as failed, or as shown.
  claim every skill: Skill {
    every at, ability in progression.strands.at(skill) {
      if not learner.histories.at(skill).has(ability.name) {
        result.skills.at(skill).abilities[at].status is not :not_yet | :shown
      }
    }
  }

  // An inferred ability names a harder one that's shown.
  claim every skill: Skill {
    found = result.skills.at(skill).abilities
    every at, ability in progression.strands.at(skill) {
      if found[at].status is :inferred {
        found[at].inferred_from is some(name) and is_shown_above(name, ability, found)
      }
    }
  }

  // All that `find_all` claims holds of the placement.
  claim every skill: Skill {
    result.skills.at(skill).abilities
      == find_all(progression.strands.at(skill), learner.histories.at(skill), Window {
        today: on,
        recent_days: progression.recent_days,
      })
  }

  // Each level, and then the class, follows from those statuses.
  claim every skill: Skill {
    result.skills.at(skill) == profile_skill(result.skills.at(skill).abilities)
  }

  claim result.class == classes.suggest(progression.classes, result.skills)
  claim result.observe_next == suggestions.suggest(progression, result.skills)

  window = Window { today: on, recent_days: progression.recent_days }
  skills = by_skill(skill => {
    profile_skill(find_all(progression.strands.at(skill), learner.histories.at(skill), window))
  })

  Placement {
    learner: learner.name,
    on,
    skills,
    class: classes.suggest(progression.classes, skills),
    observe_next: suggestions.suggest(progression, skills),
    later_occasions: occasions_after(learner, on),
  }
}

fn occasions_after(learner: Learner, on: time.Date) -> List<Text> {
  var later = Set<Text>()
  for skill in Skill.all {
    for _, seen in learner.histories.at(skill) {
      for name, piece in seen.pieces {
        if piece.occasion.date > on { _ = later.add(name) }
      }
    }
  }

  later.keys().sorted()
}

// Two learners with the same history in a skill get the same profile in it, whatever their others.
pub proof fn skills_are_separate(
  progression: Progression,
  one: Learner,
  other: Learner,
  skill: Skill,
  on: time.Date,
) {
  require identical(one.histories.at(skill), other.histories.at(skill))

  claim if place(progression, one, on) returns first {
    if place(progression, other, on) returns second {
      first.skills.at(skill) == second.skills.at(skill)
    }
  }
}

// I'm only reported as not yet if a teacher recorded that, of me and of that very ability.
pub proof fn every_not_yet_was_observed(
  office: Records,
  who: Size,
  skill: Skill,
  at: Size,
  on: time.Date,
) {
  require who < office.learners.size, at < office.progression.strands.at(skill).size

  claim if place(office.progression, office.learners[who], on) returns placed {
    finding = placed.skills.at(skill).abilities[at]
    if key(placed.learner) returns learner_key and key(finding.ability) returns ability_key {
      finding.status is not :not_yet or any entry in office.accepted {
        entry.learner == learner_key and entry.ability == ability_key and entry.outcome is :not_yet
      }
    }
  }

  learner = office.learners[who]
  ability = office.progression.strands.at(skill)[at]
  pieces = pieces_of(learner.histories.at(skill), ability)
  if pieces.first_where(piece => piece.has_record_of(:not_yet)) is some(piece) {
    prove learner.has(Mark {
      skill,
      ability: ability.name,
      outcome: :not_yet,
      occasion: piece.occasion.name,
    })

    prove office.accepted.has(records.Entry {
      learner: key(learner.name),
      ability: key(ability.name),
      outcome: :not_yet,
      occasion: piece.occasion.name,
    })
  }
}

// If a level isn't settled, my teachers are given one of that skill's abilities to observe.
pub proof fn uncertain_levels_get_suggestions(
  progression: Progression,
  learner: Learner,
  skill: Skill,
  on: time.Date,
) {
  claim if place(progression, learner, on) returns placed {
    placed.skills.at(skill).is_settled or any ability in progression.strands.at(skill) {
      any next in placed.observe_next { next.ability == ability.name }
    }
  }

  if place(progression, learner, on) returns placed { something_is_due(placed.skills.at(skill)) }
}

// If my class isn't settled, then nor is one of my levels, so that gets a suggestion too.
pub proof fn uncertain_classes_get_suggestions(
  progression: Progression,
  learner: Learner,
  on: time.Date,
) {
  claim if place(progression, learner, on) returns placed {
    placed.class.is_settled or not placed.observe_next.is_empty()
  }

  if place(progression, learner, on) returns placed and placed.observe_next.is_empty() {
    prove every skill: Skill { placed.skills.at(skill).is_settled } by {
      uncertain_levels_get_suggestions(progression, learner, skill, on)
    }

    classes.settled_levels_settle_the_class(progression.classes, placed.skills)
  }
}
