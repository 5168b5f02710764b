// An office's learners, occasions and observations.
//
// Learners and occasions are added before they're observed. A misspelled name is then refused,
// where it would otherwise split a learner in two, or count an occasion twice.

import ./evidence { Evidence, Occasion, Outcome, Piece }
import ./names { Index, NameProblem, key }
import ./progression { Progression }
import ./skills { BySkill, Skill, by_skill }

pub data Observation {
  learner: Text,
  ability: Text,
  outcome: Outcome,
  occasion: Text,
  teacher: Text,
}

// A learner's evidence in one skill, by ability. An ability that nobody has observed isn't in it.
pub type History = Map<Text, Evidence>

// The library's users can only get one from `Records`, so its claims cover every learner.
pub type Learner { pub readonly name: Text, internal readonly histories: BySkill<History> }

// An outcome that a learner's record may hold.
pub data Mark { skill: Skill, ability: Text, outcome: Outcome, occasion: Text }

spec fn Learner.piece_for(self, mark: Mark) -> Piece? {
  (try @histories.at(mark.skill).get(mark.ability)).pieces.get(mark.occasion)
}

internal spec fn Learner.has(self, mark: Mark) -> Bool {
  @piece_for(mark) is some(piece) and piece.has_record_of(mark.outcome)
}

// What an observation says, with its learner and ability as keys, and its occasion as it's listed.
pub data Entry { learner: Text, ability: Text, outcome: Outcome, occasion: Text }

pub type Records {
  pub readonly progression: Progression,
  pub readonly learners: List<Learner> = [],
  occasions: List<Occasion> = [],
  learner_index: Index,
  occasion_index: Index,
  // Teachers aren't listed beforehand, so this has each one's first spelling, by its key.
  teachers: Map<Text, Text> = Map(),
  // Every observation that has been accepted. Only proofs see it, so it takes no memory.
  internal readonly accepted: ProofOnly<List<Entry>> = proof_only([]),
}
  // The indexes list each learner's and each occasion's name at its position.
  claim @learner_index.keys().size == @learners.size
  claim every at, learner in @learners { @learner_index.keys()[at] == key(learner.name) }
  claim @occasion_index.keys().size == @occasions.size
  claim every at, occasion in @occasions { @occasion_index.keys()[at] == key(occasion.name) }
  // Each piece has its occasion as it was listed, so another spelling can't make a second piece.
  claim every learner in @learners {
    every mark: Mark {
      if learner.piece_for(mark) is some(piece) { @occasions.has(piece.occasion) }
    }
  }
  // Nothing is on a learner's record unless a teacher observed it.
  claim every learner in @learners {
    every mark: Mark {
      if learner.has(mark) {
        @accepted.has(Entry {
          learner: key(learner.name),
          ability: key(mark.ability),
          outcome: mark.outcome,
          occasion: mark.occasion,
        })
      }
    }
  }

pub fn Records.new(take progression: Progression) -> Records {
  Records { progression, learner_index: Index(:learner), occasion_index: Index(:occasion) }
}

pub fn Records.add_learner(edit self, name: Str) fails NameProblem {
  claim @learners.size == (old @learners).size + if succeeds { 1 } else { 0 }
  claim every at, before in old @learners { identical(@learners[at], before) }

  @learner_index.add(name)
  @learners.push(Learner { name, histories: by_skill(_ => Map<Text, Evidence>()) })
}

pub fn Records.add_occasion(edit self, occasion: Occasion) fails NameProblem {
  claim identical(@learners, old @learners)
  claim if succeeds {
    @occasions.last() is some(listed)
      and listed.name == occasion.name
      and listed.date == occasion.date
      and key(listed.setting) == key(occasion.setting)
      and @progression.settings.has(listed.setting)
  }

  setting: Text = @progression.setting(occasion.setting)
  @occasion_index.add(occasion.name)
  @occasions.push(Occasion { ..occasion, setting })
}

pub fn Records.learner(self, name: Str) -> read Learner fails NameProblem {
  claim succeeds == any learner in @learners { key(learner.name) == key(name) }
  claim if succeeds { key(result.name) == key(name) }

  @learners[@learner_index.position(name)]
}

pub fn Records.observe(edit self, observation: Observation) fails NameProblem {
  // It's accepted exactly when its names are listed, and it has a teacher.
  claim succeeds
    == ((old @learner_index).keys().has(key(observation.learner))
      and (old @occasion_index).keys().has(key(observation.occasion))
      and (old @progression).ability_keys().has(key(observation.ability))
      and not key(observation.teacher).is_empty())

  // An observation that's refused changes nothing.
  claim if fails { identical(self, old self) }

  // Any other changes only the history of its own ability's skill.
  claim @learners.size == (old @learners).size
  claim if (old @progression).ability(observation.ability) returns observed {
    every at in 0..@learners.size {
      every skill: Skill {
        skill == observed.skill
          or identical(@learners[at].histories.at(skill), (old @learners)[at].histories.at(skill))
      }
    }
  }

  // Every other learner is left as they were.
  claim every at, before in old @learners {
    key(before.name) == key(observation.learner) or identical(@learners[at], before)
  }

  // So is every other ability, even in the same skill.
  claim every at, before in old @learners {
    every skill: Skill {
      every other: Text {
        key(other) == key(observation.ability)
          or identical(
            @learners[at].histories.at(skill).get(other),
            before.histories.at(skill).get(other),
          )
      }
    }
  }

  // Nothing that was recorded before is lost, even of the same ability.
  claim every at, before in old @learners {
    every mark: Mark {
      if before.has(mark) { @learners[at].has(mark) }
    }
  }

  // The learner that it names now has it on their record.
  claim if succeeds and (old @progression).ability(observation.ability) returns observed {
    every learner in @learners {
      every occasion in @occasions {
        if key(learner.name) == key(observation.learner)
            and key(occasion.name) == key(observation.occasion) {
          learner.has(Mark {
            skill: observed.skill,
            ability: observed.name,
            outcome: observation.outcome,
            occasion: occasion.name,
          })
        }
      }
    }
  }

  learner_at = @learner_index.position(observation.learner)
  ability = @progression.ability(observation.ability)
  occasion = @occasions[@occasion_index.position(observation.occasion)]
  teacher_key = key(observation.teacher)
  if teacher_key.is_empty() { fail NameProblem.blank(:teacher) }

  teacher = @teachers.get_or_insert(teacher_key, observation.teacher)
  edit history = @learners[learner_at].histories.at(ability.skill)
  edit seen = history.get_or_insert(ability.name, Evidence())
  seen.record(occasion, teacher, observation.outcome)

  spec entry = Entry {
    learner: key(observation.learner),
    ability: key(observation.ability),
    outcome: observation.outcome,
    occasion: occasion.name,
  }

  @accepted = proof_only(@accepted + [entry])

  prove @accepted.has(Entry {
    learner: key(@learners[learner_at].name),
    ability: key(ability.name),
    outcome: observation.outcome,
    occasion: occasion.name,
  })

  // The only new mark is the one that this entry accounts for.
  prove every at, learner in @learners {
    every mark: Mark {
      if learner.has(mark) {
        (old @learners)[at].has(mark)
          or at == learner_at
            and mark.ability == ability.name
            and mark.occasion == occasion.name
            and mark.outcome == observation.outcome
      }
    }
  }
}

// However an occasion's name was typed, a learner's pieces are all kept under one spelling of it.
pub proof fn occasions_have_one_spelling(office: Records, at: Size, one: Mark, other: Mark) {
  require at < office.learners.size
  require office.learners[at].piece_for(one) is not none
  require office.learners[at].piece_for(other) is not none

  claim if key(one.occasion) == key(other.occasion) { one.occasion == other.occasion }
}
