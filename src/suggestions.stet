// What to observe next, to settle a placement that's uncertain.

import ./classes
import ./evidence { Outcome, Piece }
import ./findings { Finding }
import ./levels { SkillProfile, reaches }
import ./progression { Ability, Class, Progression }
import ./skills { BySkill, Skill }

// The most pressing comes first.
pub table Reason | label: Str {
  contradiction  | "a contradiction"
  class          | "the class"
  level          | "the level"
}

pub data Suggestion {
  skill: Skill,
  ability: Text,
  description: Text,
  settles: Reason,
  // Showing the ability on this many more occasions would settle it.
  occasions: Int,
  // This many of those have to be in different ones of `untried_settings`.
  new_settings: Int,
  untried_settings: List<Text>,
}

// Returns the most pressing first, and within that the lowest level, and then the nearest to done.
pub fn suggest(progression: Progression, skills: BySkill<SkillProfile>) -> List<Suggestion> {
  open_classes = classes.still_open(progression.classes, skills)
  var ranked = List<(Size, Suggestion)>()
  for skill in Skill.all {
    profile = skills.at(skill)
    next_rank = profile.abilities
      .filter(finding => not finding.status.is_held)
      .map(finding => finding.level.rank)
      .min()
    for at, ability in progression.strands.at(skill) {
      finding = profile.abilities[at]
      if not is_worth_observing(finding, profile, next_rank) { continue }
      settles = reason_for(finding, skill, open_classes)
      ranked.push((ability.level.rank, plan(ability, finding, settles, progression.settings)))
    }
  }

  ranked.sort_by(((rank, suggestion)) => (Int(suggestion.settles), rank, suggestion.occasions))
  ranked.map(((_, suggestion)) => suggestion)
}

// Abilities beyond the next level wait their turn, unless the learner has begun to show them.
fn is_worth_observing(finding: Finding, profile: SkillProfile, next_rank: Size?) -> Bool {
  if finding.is_settled { return false }
  if not finding.contradictions.is_empty() { return true }

  is_beyond_next = next_rank is some(next) and finding.level.rank > next
  reaches(profile.could_reach, finding.level.rank)
    and (not is_beyond_next or not latest_showings(finding.evidence).is_empty())
}

fn reason_for(finding: Finding, skill: Skill, open_classes: [Class]) -> Reason {
  if not finding.contradictions.is_empty() { return :contradiction }

  is_needed = open_classes.any(class => {
    class.requirements.any(
      needed => needed.skill == skill and needed.level.rank >= finding.level.rank
    )
  })

  if is_needed { :class } else { :level }
}

fn plan(ability: Ability, finding: Finding, settles: Reason, settings: [Text]) -> Suggestion {
  so_far = latest_showings(finding.evidence)
  tried = Set.of(so_far.map(piece => piece.occasion.setting))

  // If one setting is enough, any occasion provides it.
  new_settings = if ability.need.settings == 1 {
    0
  } else {
    max(ability.need.settings - tried.size, 0)
  }

  Suggestion {
    skill: ability.skill,
    ability: ability.name,
    description: ability.description,
    settles,
    occasions: max(ability.need.occasions - so_far.size, new_settings),
    new_settings,
    untried_settings: settings.filter(setting => not tried.has(setting)),
  }
}

// The occasions since the last day on which anyone recorded "not yet".
fn latest_showings(oldest_first: [Piece]) -> List<Piece> {
  doubt =
    oldest_first.last_where(piece => piece.outcome() != Outcome.shown) else return oldest_first
  oldest_first.filter(piece => piece.occasion.date > doubt.occasion.date)
}
