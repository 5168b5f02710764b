// An office's learners, occasions and observations.
//
// Learners and occasions are added before they're observed. A misspelled name is then refused,
// where it would otherwise split a learner in two, or count an occasion twice.

import ./evidence { Evidence, Occasion, Outcome }
import ./names { Index, NameProblem }
import ./progression { Progression }
import ./skills { BySkill, by_skill }

pub data Observation {
  learner: Text,
  ability: Text,
  outcome: Outcome,
  occasion: Text,
  teacher: Text,
}

// A learner's evidence in one skill, by ability. An ability that nobody has observed isn't in it.
pub type History = Map<Text, Evidence>

pub data Learner { name: Text, histories: BySkill<History> }

pub type Records {
  pub readonly progression: Progression,
  pub readonly learners: List<Learner> = [],
  occasions: List<Occasion> = [],
  learner_index: Index,
  occasion_index: Index,
}

pub fn Records.new(take progression: Progression) -> Records {
  Records { progression, learner_index: Index(:learner), occasion_index: Index(:occasion) }
}

pub fn Records.add_learner(edit self, name: Str) {
  @learner_index.add(name)
  @learners.push(Learner { name, histories: by_skill(_ => Map<Text, Evidence>()) })
}

pub fn Records.add_occasion(edit self, occasion: Occasion) {
  setting: Text = @progression.setting(occasion.setting)
  @occasion_index.add(occasion.name)
  @occasions.push(Occasion { ..occasion, setting })
}

pub fn Records.learner(self, name: Str) -> read Learner { @learners[@learner_index.position(name)] }

pub fn Records.observe(edit self, observation: Observation) {
  // An observation that's refused changes nothing.
  claim if fails { identical(self, old self) }

  // Any other changes only the history of its own ability's skill.
  claim @learners.size == (old @learners).size
  claim if (old @progression).ability(observation.ability) returns observed {
    every at in 0..@learners.size {
      every skill: skills.Skill {
        skill == observed.skill
          or identical(@learners[at].histories.at(skill), (old @learners)[at].histories.at(skill))
      }
    }
  }

  learner_at = @learner_index.position(observation.learner)
  ability = @progression.ability(observation.ability)
  occasion = @occasions[@occasion_index.position(observation.occasion)]
  if names.key(observation.teacher).is_empty() { fail NameProblem.blank(:teacher) }

  edit history = @learners[learner_at].histories.at(ability.skill)
  edit seen = history.get_or_insert(ability.name, Evidence())
  seen.record(occasion, observation.teacher, observation.outcome)
}
