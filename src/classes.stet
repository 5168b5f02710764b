// Which class to suggest, given a learner's level in each skill.

import ./findings { Finding }
import ./levels { SkillProfile, reaches }
import ./progression { Class }
import ./skills { BySkill, Skill }

pub data ClassSuggestion {
  name: Text?,  // None means that the learner hasn't yet met the needs of any class.
  rests_on_inference: Bool,
  // Later classes that the evidence doesn't rule out.
  could_move_to: List<Text>,
  // Whether the class's needs are confirmed, and every later class is ruled out.
  is_settled: Bool,
}

spec fn needs_an_inference(class: Class, skills: BySkill<SkillProfile>) -> Bool {
  any needed in class.requirements {
    any finding in skills.at(needed.skill).abilities {
      finding.level.rank <= needed.level.rank and finding.status is :inferred
    }
  }
}

spec fn is_confirmed(class: Class, skills: BySkill<SkillProfile>) -> Bool {
  every needed in class.requirements {
    every finding in skills.at(needed.skill).abilities {
      finding.level.rank > needed.level.rank or finding.is_settled
    }
  }
}

spec fn is_ruled_out(class: Class, skills: BySkill<SkillProfile>) -> Bool {
  any needed in class.requirements {
    not reaches(skills.at(needed.skill).could_reach, needed.level.rank)
  }
}

pub fn suggest(classes: [Class], skills: BySkill<SkillProfile>) -> ClassSuggestion {
  // The class is the last one whose needs are met, and there's one whenever any is met. It's marked
  // exactly when it rests on an inference.
  claim (result.name is none) == every class in classes { not meets_needs(class, skills) }
  claim if result.name is some(name) {
    any at in 0..classes.size {
      classes[at].name == name
        and meets_needs(classes[at], skills)
        and every later in at + 1..classes.size { not meets_needs(classes[later], skills) }
        and result.rests_on_inference == needs_an_inference(classes[at], skills)
    }
  } else {
    not result.rests_on_inference
  }

  // It's settled exactly when all that it needs is, and every later class is ruled out.
  claim result.is_settled == match classes.find_last_where(class => meets_needs(class, skills)) {
    some(at) => is_confirmed(classes[at], skills)
      and every later in at + 1..classes.size { is_ruled_out(classes[later], skills) }
    none => every class in classes { is_ruled_out(class, skills) }
  }

  chosen = classes.find_last_where(class => meets_needs(class, skills))
  relied_on = if chosen is some(at) { findings_needed(classes[at], skills) } else { [] }
  could_move_to = still_open(classes, skills)
    .filter(class => not meets_needs(class, skills))
    .map(class => class.name)
  ClassSuggestion {
    name: chosen.map(at => classes[at].name),
    rests_on_inference: relied_on.any(finding => finding.status is :inferred),
    could_move_to,
    is_settled: could_move_to.is_empty() and relied_on.all(finding => finding.is_settled),
  }
}

fn meets_needs(class: Class, skills: BySkill<SkillProfile>) -> Bool {
  claim result == every needed in class.requirements {
    skills.at(needed.skill).level is some(level) and level.rank >= needed.level.rank
  }

  class.requirements.all(needed => reaches(skills.at(needed.skill).level, needed.level.rank))
}

// The suggested class, and the later ones that the evidence doesn't rule out.
pub fn still_open(classes: [Class], skills: BySkill<SkillProfile>) -> List<Class> {
  first = classes.find_last_where(class => meets_needs(class, skills)) else 0
  classes[first..].filter(class => {
    class.requirements.all(
      needed => reaches(skills.at(needed.skill).could_reach, needed.level.rank)
    )
  })
}

fn findings_needed(class: Class, skills: BySkill<SkillProfile>) -> List<Finding> {
  class.requirements.flat_map(needed => {
    skills.at(needed.skill).abilities.filter(finding => finding.level.rank <= needed.level.rank)
  })
}

pub proof fn settled_levels_settle_the_class(classes: [Class], skills: BySkill<SkillProfile>) {
  require every skill: Skill {
    profile = skills.at(skill)
    profile.level?.rank == profile.could_reach?.rank and every finding in profile.abilities {
      if reaches(profile.level, finding.level.rank) { finding.is_settled }
    }
  }

  claim if suggest(classes, skills) returns suggested { suggested.is_settled }
}
