import ./src/fixtures { decided, not_yet, placed, shown }
import ./src/generated { Draw }

test "each kind of contradiction is put in words" {
  seen = decided("chat", :shown) + [shown("greet", "home", 2), not_yet("greet", "class", 1)]
  text = profile(placed(seen))
  expect text.contains("greet  shown at home 2 (2027-01-05) but not at class 1 (2027-01-06)\n")
  expect text.contains("greet  recorded as not yet, but the harder \"chat\" is shown\n")
}

test "a skill that the progression leaves out isn't reported as a lack of ability" {
  expect profile(placed([])).contains("reading: the progression has no abilities in this skill\n")
  expect roster([placed([])]).lines()[1].words().list()
    == ["Hēmi", "-?", "-?", "n/a", "-?", "beginners?"]
}

test "a name can't send control characters to the terminal" {
  hostile = Placement { ..placed([]), learner: "a\u{1b}[2Jb" }
  expect not profile(hostile).contains("\u{1b}") and not roster([hostile]).contains("\u{1b}")
}

test "an observation that's dated in the future isn't left out silently" {
  result = placed([shown("greet", "home", -9), shown("hear", "home", -9), shown("hear", "home", 0)])
  note = "\nleft out, as dated after 2027-01-07: home -9\n"
  expect profile(result).ends_with(note) and roster([result, result]).ends_with(note)
}

test "whatever is inferred or unsettled is marked in print, and nothing else is" (draw: Draw) {
  for case in draw.cases() {
    result = case.placed()
    (in_full, in_brief) = (profile(result), roster([result]))
    sections = in_full.split_text("\n\n").list()
    cells = in_brief.lines()[1].split_text("  ").filter(cell => not cell.is_blank())
    expect_marks(
      sections[0].lines()[1],
      cells[5],
      result.class.rests_on_inference,
      result.class.is_settled,
    )

    for at, skill in Skill.all {
      in_skill = result.skills.at(skill)
      lines = sections[at + 1].lines()
      expect_marks(lines[0], cells[at + 1], in_skill.rests_on_inference, in_skill.is_settled)
      for row, finding in in_skill.abilities {
        expect lines[row + 1].contains("inferred") == (finding.status is :inferred)
        expect lines[row + 1].contains("from \"{finding.inferred_from else ""}\"")
          == (finding.status is :inferred)
      }
    }
  }
}

fn expect_marks(heading: Str, cell: Str, is_inferred: Bool, is_settled: Bool) {
  expect heading.contains("partly inferred") == is_inferred and cell.contains("*") == is_inferred
  expect heading.contains("not settled") != is_settled and cell.contains("?") != is_settled
}

test "the roster only settles on no level if a teacher recorded a not yet in that skill" (
  draw: Draw,
) {
  for case in draw.cases() {
    cells = roster([case.placed()]).lines()[1].split_text("  ").filter(cell => not cell.is_blank())
    for at, skill in Skill.all {
      abilities = case.definition.abilities.filter(one => one.skill == skill).map(one => one.name)
      has_miss = case.seen.any(one => one.outcome is :not_yet and abilities.has(one.ability))
      expect cells[at + 1].trim() != "-" or has_miss
      expect (cells[at + 1].trim() == "n/a") == abilities.is_empty()
    }
  }
}
