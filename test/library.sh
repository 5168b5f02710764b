#!/bin/sh
# Adds the library to another project, as a user would, and places a learner from there.
set -eu

library=$PWD
work=$(mktemp -d)
trap 'rm -rf "$work"' EXIT

stet new "$work/user" tool empty
cd "$work/user"
stet add "$library" office/placement
cp "$library/example/progression.json" src/

cat > src/main.stet <<'END'
import office/placement { Progression, Records, place }
import office/placement/report
import office/placement/sheets
import time

const progression_json: [u8] = embed "progression.json"

fn main() {
  var records = Records(Progression.from_json(progression_json))
  sheets.add_learners(edit records, "learner\nHēmi\n")
  today = time.Date { year: 2027, month: 1, day: 7 }
  Console.print(report.profile(place(records.progression, records.learner("Hēmi"), today)))
}
END
stet run src/main.stet > profile
grep -F 'class: Tīmatanga, not settled' profile
