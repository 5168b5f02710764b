#!/usr/bin/env python3
"""Places a large office with the built program, and checks every learner's levels."""
import datetime
import json
import os
import subprocess
import tempfile
import time

LEARNERS, LEVELS, PER_LEVEL = 1000, 5, 10
SKILLS = ["listening", "speaking", "reading", "writing"]
SETTINGS = ["class", "marae", "home"]
TODAY = datetime.date(2027, 1, 7)


def level_of(learner, skill):
    """How many levels the learner has in the skill. Every combination occurs."""
    return learner // LEVELS ** SKILLS.index(skill) % LEVELS + 1


def write_csv(name, heading, rows):
    with open(f"office/{name}.csv", "w") as file:
        file.write(heading + "\n")
        file.writelines(row + "\n" for row in rows)


def observations():
    for learner in range(LEARNERS):
        for skill in SKILLS:
            for step in range(LEVELS * PER_LEVEL):
                outcome = "shown" if step < level_of(learner, skill) * PER_LEVEL else "not yet"
                for day, teacher in [(step, "Mere"), (step, "Tama"), (step + 1, "Mere")]:
                    yield f"learner{learner},{skill} {step},{outcome},day {day},{teacher}"


work = tempfile.TemporaryDirectory()
os.chdir(work.name)
os.mkdir("office")
with open("office/progression.json", "w") as file:
    json.dump({
        "settings": SETTINGS,
        "recent_days": 365,
        "evidence": {"occasions": 2, "settings": 2},
        "levels": [{"name": f"L{level + 1}"} for level in range(LEVELS)],
        "abilities": [
            {
                "name": f"{skill} {step}",
                "skill": skill,
                "level": f"L{step // PER_LEVEL + 1}",
                "prerequisites": [f"{skill} {step - 1}"] if step else [],
                "may_be_inferred": True,
            }
            for skill in SKILLS
            for step in range(LEVELS * PER_LEVEL)
        ],
    }, file)
write_csv("learners", "learner", (f"learner{learner}" for learner in range(LEARNERS)))
write_csv("occasions", "occasion,date,setting", (
    f"day {day},{TODAY - datetime.timedelta(day)},{SETTINGS[day % 3]}" for day in range(365)
))
write_csv("observations", "learner,ability,outcome,occasion,teacher", observations())

started = time.monotonic()
roster = subprocess.check_output([os.environ["PROGRAM"], "office", "--on", str(TODAY)], text=True)
print(f"placed {LEARNERS} learners in {time.monotonic() - started:.1f} s")

rows = roster.splitlines()[1:]
for learner in range(LEARNERS):
    expected = [f"learner{learner}", *(f"L{level_of(learner, skill)}" for skill in SKILLS), "-"]
    assert rows[learner].split() == expected, (rows[learner], expected)
