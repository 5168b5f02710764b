// What to observe next, to settle a placement that's uncertain.

import ./classes
import ./evidence { Outcome, Piece }
import ./findings { Finding }
import ./levels { SkillProfile, reaches }
import ./progression { Ability, Class, Progression }
import ./skills { BySkill, Skill }

// The most pressing comes first.
pub table Reason | label: Str {
  contradiction  | "a contradiction"
  class          | "the class"
  level          | "the level"
}

pub data Suggestion {
  skill: Skill,
  ability: Text,
  description: Text,
  settles: Reason,
  // Showing the ability on this many more occasions would settle it.
  occasions: Int,
  // This many of those have to be in different ones of `untried_settings`.
  new_settings: Int,
  untried_settings: List<Text>,
}

// Whether the ability isn't settled or ruled out, and every level below it has been reached.
pub spec fn is_due(finding: Finding, profile: SkillProfile) -> Bool {
  opaque
  not finding.is_settled
    and reaches(profile.could_reach, finding.level.rank)
    and every other in profile.abilities {
      other.level.rank >= finding.level.rank or other.status is :shown | :inferred
    }
}

// Returns the most pressing first, and within that the lowest level, and then the nearest to done.
pub fn suggest(progression: Progression, skills: BySkill<SkillProfile>) -> List<Suggestion> {
  // Every ability that's due is suggested.
  claim every skill: Skill {
    every at, ability in progression.strands.at(skill) {
      if skills.at(skill).abilities.get(at) is some(finding) and is_due(finding, skills.at(skill)) {
        any next in result { next.ability == ability.name }
      }
    }
  }

  open_classes = classes.still_open(progression.classes, skills)
  var ranked =
    Skill.all.flat_map(skill => ranked_in(skill, progression, skills.at(skill), open_classes))
  spec unsorted = ranked
  prove every skill: Skill {
    every at, ability in progression.strands.at(skill) {
      if skills.at(skill).abilities.get(at) is some(finding) and is_due(finding, skills.at(skill)) {
        any next in unsorted { next.1.ability == ability.name }
      }
    }
  } by {
    prove Skill.all.has(skill)
  }

  ranked.sort_by(((rank, suggestion)) => (Int(suggestion.settles), rank, suggestion.occasions))
  in_order = ranked.map(((_, suggestion)) => suggestion)

  // Sorting loses none of them.
  prove every next in unsorted { in_order.has(next.1) }
  in_order
}

// One skill's suggestions, each with its level's rank.
fn ranked_in(
  skill: Skill,
  progression: Progression,
  profile: SkillProfile,
  open_classes: [Class],
) -> List<(Size, Suggestion)> {
  claim every at, ability in progression.strands.at(skill) {
    if profile.abilities.get(at) is some(finding) and is_due(finding, profile) {
      any next in result { next.1.ability == ability.name }
    }
  }

  next_rank = profile.abilities
    .filter(finding => not finding.status.is_held)
    .map(finding => finding.level.rank)
    .min()
  prove every finding in profile.abilities {
    if is_due(finding, profile) and next_rank is some(next) { finding.level.rank <= next }
  }

  strand = progression.strands.at(skill)
  var ranked = List<(Size, Suggestion)>()
  for at, ability in strand {
    invariant every done in 0..at {
      if profile.abilities.get(done) is some(finding) and is_due(finding, profile) {
        any next in ranked { next.1.ability == strand[done].name }
      }
    }

    finding = profile.abilities[at]
    if not is_worth_observing(finding, profile, next_rank) { continue }
    settles = reason_for(finding, skill, open_classes)
    ranked.push((ability.level.rank, plan(ability, finding, settles, progression.settings)))
  }

  ranked
}

// Abilities beyond the next level wait their turn, unless the learner has begun to show them.
fn is_worth_observing(finding: Finding, profile: SkillProfile, next_rank: Size?) -> Bool {
  if finding.is_settled { return false }
  if not finding.contradictions.is_empty() { return true }

  is_beyond_next = next_rank is some(next) and finding.level.rank > next
  reaches(profile.could_reach, finding.level.rank)
    and (not is_beyond_next or not latest_showings(finding.evidence).is_empty())
}

fn reason_for(finding: Finding, skill: Skill, open_classes: [Class]) -> Reason {
  if not finding.contradictions.is_empty() { return :contradiction }

  is_needed = open_classes.any(class => {
    class.requirements.any(
      needed => needed.skill == skill and needed.level.rank >= finding.level.rank
    )
  })

  if is_needed { :class } else { :level }
}

fn plan(ability: Ability, finding: Finding, settles: Reason, settings: [Text]) -> Suggestion {
  so_far = latest_showings(finding.evidence)
  tried = Set.of(so_far.map(piece => piece.occasion.setting))

  // If one setting is enough, any occasion provides it.
  new_settings = if ability.need.settings == 1 {
    0
  } else {
    max(ability.need.settings - tried.size, 0)
  }

  Suggestion {
    skill: ability.skill,
    ability: ability.name,
    description: ability.description,
    settles,
    occasions: max(ability.need.occasions - so_far.size, new_settings),
    new_settings,
    untried_settings: settings.filter(setting => not tried.has(setting)),
  }
}

// The occasions since the last day on which anyone recorded "not yet".
fn latest_showings(oldest_first: [Piece]) -> List<Piece> {
  doubt =
    oldest_first.last_where(piece => piece.outcome() != Outcome.shown) else return oldest_first
  oldest_first.filter(piece => piece.occasion.date > doubt.occasion.date)
}

pub proof fn something_is_due(profile: SkillProfile) {
  require levels.profile_skill(profile.abilities) returns _
  require levels.profile_skill(profile.abilities) == profile
  require every finding in profile.abilities {
    if finding.is_settled { finding.status is :shown | :inferred | :not_yet }
  }

  claim profile.is_settled or any finding in profile.abilities { is_due(finding, profile) }

  reached = profile.abilities.filter(one => reaches(profile.level, one.level.rank))
  missing = profile.abilities.filter(one => not one.status.is_held)
  if reached.first_where(one => not one.is_settled) is some(doubted) {
    // Either an ability that the level rests on is in doubt,
    prove is_due(doubted, profile)
  } else if missing.min_by(one => one.level.rank) is some(lowest) {
    // or the lowest one that's missing isn't ruled out.
    prove profile.is_settled or is_due(lowest, profile)
  }
}
