// Places language learners on their community's own progression. README.md has an example.

pub module

import time
import ./src/classes
import ./src/contradictions
import ./src/definition
import ./src/evidence
import ./src/findings
import ./src/levels
import ./src/names
import ./src/placing
import ./src/progression
import ./src/records
import ./src/skills
import ./src/suggestions

// Places the learner as of the day `on`. Occasions after that day are left out.
pub fn place(progression: Progression, learner: Learner, on: time.Date) -> Placement {
  placing.place(progression, learner, on)
}

// What teachers define.
pub type Definition = definition.Definition
pub type LevelDefinition = definition.LevelDefinition
pub type AbilityDefinition = definition.AbilityDefinition
pub type ClassDefinition = definition.ClassDefinition
pub type Need = definition.Need
pub type Positive = definition.Positive
pub type Skill = skills.Skill
pub type BySkill<T: Owned> = skills.BySkill<T>

// Their definition, once it has been checked.
pub type Progression = progression.Progression
pub type Ability = progression.Ability
pub type Level = progression.Level
pub type Rank = progression.Rank
pub type Class = progression.Class
pub type Requirement = progression.Requirement

// What they record.
pub type Records = records.Records
pub type Learner = records.Learner
pub type Occasion = evidence.Occasion
pub type Observation = records.Observation
pub type Outcome = evidence.Outcome

// Why a definition or a record is refused.
pub type ProgressionProblem = progression.ProgressionProblem
pub type NameProblem = names.NameProblem
pub type NameKind = names.Kind

// A placement and its parts.
pub type Placement = placing.Placement
pub type SkillProfile = levels.SkillProfile
pub type Finding = findings.Finding
pub type Status = findings.Status
pub type Piece = evidence.Piece
pub type Contradiction = contradictions.Contradiction
pub type Slip = contradictions.Slip
pub type Harder = contradictions.Harder
pub type ClassSuggestion = classes.ClassSuggestion
pub type Suggestion = suggestions.Suggestion
pub type Reason = suggestions.Reason
