// Placements as text for teachers to read.

import unicode
import ./classes { ClassSuggestion }
import ./levels { SkillProfile }
import ./placement { Placement }
import ./skills { Skill }

// A table with a line for each learner.
pub fn roster(placements: [Placement]) -> Text {
  var rows: List<List<Text>> = [["learner"] + Skill.all.map(skill => "{skill.name}") + ["class"]]
  for placed in placements {
    cells = Skill.all.map(skill => level_cell(placed.skills.at(skill)))
    rows.push([placed.learner] + cells + [class_cell(placed.class)])
  }

  unicode.format_table(rows, [])
    + "\n? not settled   * rests on an inferred ability   - no level yet\n"
}

fn level_cell(profile: SkillProfile) -> Text {
  marked(profile.level?.name else "-", profile.rests_on_inference, profile.is_settled)
}

fn class_cell(class: ClassSuggestion) -> Text {
  marked(class.name else "-", class.rests_on_inference, class.is_settled)
}

fn marked(name: Str, rests_on_inference: Bool, is_settled: Bool) -> Text {
  "{name}{if rests_on_inference { "*" } else { "" }}{if is_settled { "" } else { "?" }}"
}
