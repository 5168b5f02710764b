// A learner's level in one skill, from the findings in that skill alone.

import ./findings { Finding }
import ./progression { Level, Rank }

pub data SkillProfile {
  // The highest level whose abilities are all held, along with those of every level below it. None
  // isn't a failure, and may only mean that too little has been observed.
  level: Level?,
  // The highest level that the evidence doesn't rule out.
  could_reach: Level?,
  rests_on_inference: Bool,
  // Whether the level is confirmed, and the next one is ruled out.
  is_settled: Bool,
  abilities: List<Finding>,
}

pub fn rules_out_level(finding: Finding) -> Bool {
  finding.status is :not_yet and finding.is_settled
}

// Whether `level` is `rank` or a higher one.
pub fn reaches(level: Level?, rank: Rank) -> Bool {
  claim result == match level {
    some(held) => rank <= held.rank
    none => false
  }

  level is some(held) and held.rank >= rank
}

pub fn profile_skill(abilities: [Finding]) -> SkillProfile {
  claim result.abilities == abilities

  // A level is reached exactly when every ability up to it is held.
  claim every finding in abilities {
    reaches(result.level, finding.level.rank) == every other in abilities {
      if other.level.rank <= finding.level.rank { other.status is :shown | :inferred }
    }
  }

  // It's never a level at which the skill has no abilities.
  claim if result.level is some(level) {
    any finding in abilities { finding.level == level }
  }

  // Only a settled "not yet" rules a level out, and never a lack of evidence.
  claim every finding in abilities {
    reaches(result.could_reach, finding.level.rank) == every other in abilities {
      other.level.rank > finding.level.rank or other.status is not :not_yet or not other.is_settled
    }
  }

  // It's settled exactly when the abilities up to it are, and the levels above it are ruled out.
  claim result.is_settled == every finding in abilities {
    if reaches(result.level, finding.level.rank) {
      finding.is_settled
    } else {
      not reaches(result.could_reach, finding.level.rank)
    }
  }

  claim if result.is_settled { result.level?.rank == result.could_reach?.rank }

  // A level is marked exactly when it depends on an inferred ability.
  claim result.rests_on_inference == any finding in abilities {
    finding.status is :inferred and reaches(result.level, finding.level.rank)
  }

  level = highest_below(abilities, abilities.filter(finding => not finding.status.is_held))
  could_reach = highest_below(abilities, abilities.filter(rules_out_level))
  counted = abilities.filter(finding => reaches(level, finding.level.rank))
  SkillProfile {
    level,
    could_reach,
    rests_on_inference: counted.any(finding => finding.status is :inferred),
    is_settled: level?.rank == could_reach?.rank and counted.all(finding => finding.is_settled),
    abilities,
  }
}

// Returns the highest level that has abilities and is below all of the obstacles.
fn highest_below(abilities: [Finding], obstacles: [Finding]) -> Level? {
  limit = obstacles.min_by(finding => finding.level.rank)?.level
  below = abilities.filter(finding => limit is not some(level) or finding.level.rank < level.rank)
  below.max_by(finding => finding.level.rank)?.level
}
