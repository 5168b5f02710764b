// An office's learners, occasions and observations.
//
// Learners and occasions are added before they're observed. A misspelled name is then refused,
// where it would otherwise split a learner in two, or count an occasion twice.

import ./evidence { Evidence, Occasion, Outcome }
import ./names { Index, NameProblem, key }
import ./progression { Progression }
import ./skills { BySkill, by_skill }

pub data Observation {
  learner: Text,
  ability: Text,
  outcome: Outcome,
  occasion: Text,
  teacher: Text,
}

// A learner's evidence in one skill, by ability. An ability that nobody has observed isn't in it.
pub type History = Map<Text, Evidence>

pub data Learner { name: Text, histories: BySkill<History> }

pub type Records {
  pub readonly progression: Progression,
  pub readonly learners: List<Learner> = [],
  occasions: List<Occasion> = [],
  learner_index: Index,
  occasion_index: Index,
}
  // The indexes list each learner's and each occasion's name at its position.
  claim @learner_index.keys().size == @learners.size
  claim every at, learner in @learners { @learner_index.keys()[at] == key(learner.name) }
  claim @occasion_index.keys().size == @occasions.size
  claim every at, occasion in @occasions { @occasion_index.keys()[at] == key(occasion.name) }

pub fn Records.new(take progression: Progression) -> Records {
  Records { progression, learner_index: Index(:learner), occasion_index: Index(:occasion) }
}

pub fn Records.add_learner(edit self, name: Str) {
  @learner_index.add(name)
  @learners.push(Learner { name, histories: by_skill(_ => Map<Text, Evidence>()) })
}

pub fn Records.add_occasion(edit self, occasion: Occasion) {
  setting: Text = @progression.setting(occasion.setting)
  @occasion_index.add(occasion.name)
  @occasions.push(Occasion { ..occasion, setting })
}

pub fn Records.learner(self, name: Str) -> read Learner {
  claim succeeds == any learner in @learners { key(learner.name) == key(name) }
  claim if succeeds { key(result.name) == key(name) }

  @learners[@learner_index.position(name)]
}

pub fn Records.observe(edit self, observation: Observation) {
  // An observation that's refused changes nothing.
  claim if fails { identical(self, old self) }

  // Any other changes only the history of its own ability's skill.
  claim @learners.size == (old @learners).size
  claim if (old @progression).ability(observation.ability) returns observed {
    every at in 0..@learners.size {
      every skill: skills.Skill {
        skill == observed.skill
          or identical(@learners[at].histories.at(skill), (old @learners)[at].histories.at(skill))
      }
    }
  }

  // Every other learner is left as they were.
  claim every at, before in old @learners {
    key(before.name) == key(observation.learner) or identical(@learners[at], before)
  }

  // So is every other ability, even in the same skill.
  claim every at, before in old @learners {
    every skill: skills.Skill {
      every other: Text {
        key(other) == key(observation.ability)
          or identical(
            @learners[at].histories.at(skill).get(other),
            before.histories.at(skill).get(other),
          )
      }
    }
  }

  learner_at = @learner_index.position(observation.learner)
  ability = @progression.ability(observation.ability)
  occasion = @occasions[@occasion_index.position(observation.occasion)]
  if key(observation.teacher).is_empty() { fail NameProblem.blank(:teacher) }

  edit history = @learners[learner_at].histories.at(ability.skill)
  edit seen = history.get_or_insert(ability.name, Evidence())
  seen.record(occasion, observation.teacher, observation.outcome)
}
