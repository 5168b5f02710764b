// Placements as text for teachers to read.

pub module

import printf
import unicode
import ./placement {
  ClassSuggestion, Contradiction, Finding, Outcome, Placement, Skill, SkillProfile, Suggestion,
}

// A table with a line for each learner.
pub fn roster(placements: [Placement]) -> Text {
  var rows: List<List<Text>> = [["learner"] + Skill.all.map(skill => "{skill.name}") + ["class"]]
  for placed in placements {
    cells = Skill.all.map(skill => level_cell(placed.skills.at(skill)))
    rows.push([placed.learner] + cells + [class_cell(placed.class)])
  }

  unicode.format_table(rows, [])
    + "\n? not settled   * rests on an inferred ability   - no level yet\n"
    + left_out(placements)
}

fn level_cell(profile: SkillProfile) -> Text {
  if profile.abilities.is_empty() { return "n/a" }
  marked(profile.level?.name else "-", profile.rests_on_inference, profile.is_settled)
}

fn class_cell(class: ClassSuggestion) -> Text {
  marked(class.name else "-", class.rests_on_inference, class.is_settled)
}

fn marked(name: Str, rests_on_inference: Bool, is_settled: Bool) -> Text {
  "{name}{if rests_on_inference { "*" } else { "" }}{if is_settled { "" } else { "?" }}"
}

// All that's known of one learner.
pub fn profile(placed: Placement) -> Text {
  var text = line("{placed.learner}, as of {placed.on}") + line(class_summary(placed.class))
  var flagged = List<List<Text>>()
  for skill in Skill.all {
    in_skill = placed.skills.at(skill)
    text += section("{skill.name}: {level_summary(in_skill)}", in_skill.abilities.map(finding_row))
    for finding in in_skill.abilities {
      for found in finding.contradictions { flagged.push([finding.ability, describe(found)]) }
    }
  }

  if not flagged.is_empty() { text += section("contradictions", flagged) }
  if not placed.observe_next.is_empty() {
    text += section("observe next", placed.observe_next.map(suggestion_row))
  }

  text + left_out([placed])
}

fn left_out(placements: [Placement]) -> Text {
  later = Set.of(placements.flat_map(placed => placed.later_occasions)).keys()
  if later.is_empty() { return "" }
  "\n" + line("left out, as dated after {placements[0].on}: {later.join(", ")}")
}

fn class_summary(class: ClassSuggestion) -> Text {
  var text = "class: {class.name else "none yet"}"
  text += remarks(class.rests_on_inference, class.is_settled)
  if not class.could_move_to.is_empty() { text += "; could be {class.could_move_to.join(" or ")}" }
  text
}

fn level_summary(in_skill: SkillProfile) -> Text {
  if in_skill.abilities.is_empty() { return "the progression has no abilities in this skill" }

  var text = "{in_skill.level?.name else "no level yet"}"
  text += remarks(in_skill.rests_on_inference, in_skill.is_settled)
  if in_skill.could_reach != in_skill.level and in_skill.could_reach is some(highest) {
    text += "; could be up to {highest.name}"
  }

  text
}

fn remarks(rests_on_inference: Bool, is_settled: Bool) -> Text {
  var text = ""
  if rests_on_inference { text += ", partly inferred" }
  if not is_settled { text += ", not settled" }
  text
}

fn finding_row(finding: Finding) -> List<Text> {
  var notes = List<Text>()
  if finding.inferred_from is some(source) { notes.push("from \"{source}\"") }
  for (label, outcome) in [
    ("shown", some(Outcome.shown)),
    ("not yet", :not_yet),
    ("disputed", none),
  ] {
    pieces = finding.evidence.filter(piece => piece.outcome() == outcome)
    if pieces.is_empty() { continue }
    settings = Set.of(pieces.map(piece => piece.occasion.setting)).keys()
    notes.push("{label} ×{pieces.size} ({settings.join(", ")})")
  }

  [finding.level.name, finding.ability, finding.status.label, notes.join("; ")]
}

fn describe(contradiction: Contradiction) -> Text {
  match contradiction {
    :teachers_disagree(piece) =>
      "at {piece.occasion.name}, {piece.shown_by.join(" and ")} recorded shown"
        + " but {piece.not_yet_by.join(" and ")} recorded not yet"
    :slipped(slip) => "shown at {slip.shown.name} ({slip.shown.date})"
      + " but not at {slip.not_yet.name} ({slip.not_yet.date})"
    :harder_shown(harder) => "recorded as not yet, but the harder \"{harder.ability}\" is shown"
  }
}

fn suggestion_row(next: Suggestion) -> List<Text> {
  var needed = next.occasions.with_noun("occasion", "occasions")
  if next.new_settings > 0 {
    needed += ", covering {next.new_settings} of: {next.untried_settings.join(", ")}"
  }

  [next.ability, "settles {next.settles.label}", needed]
}

fn section(heading: Str, rows: [List<Text>]) -> Text {
  var text = "\n" + line(heading)
  for row in unicode.format_table(rows, []).lines() { text += "  {row.trim_end()}\n" }
  text
}

// Names come from files, so their control characters mustn't reach the terminal.
fn line(text: Str) -> Text { printf.replace_control_chars(text) + "\n" }
