// A progression as its teachers write it, in JSON or in code. progression.stet checks it.

import json { Json }
import ./skills { BySkill, Skill }

pub type Positive = Int where it >= 1

// How much evidence decides an ability: this many occasions, in this many different settings.
pub data Need { occasions: Positive, settings: Positive }

pub data Definition {
  settings: List<Text>,
  recent_days: Positive,  // An occasion counts until it's more than this many days old.
  evidence: Need,
  levels: List<LevelDefinition>,  // The lowest comes first.
  abilities: List<AbilityDefinition>,
  classes: List<ClassDefinition> = [],  // A learner is offered the last one whose needs they meet.
}

pub Definition is Json

// `evidence` replaces the progression's for the abilities at this level.
pub data LevelDefinition { name: Text, evidence: Need? = none }

pub data AbilityDefinition {
  name: Text,
  skill: Skill,
  level: Text,
  description: Text = "",
  prerequisites: List<Text> = [],
  may_be_inferred: Bool = false,
  evidence: Need? = none,  // This replaces the level's.
}

// `needs` names the lowest level for each skill that matters to the class.
pub data ClassDefinition { name: Text, needs: BySkill<Text?> }
