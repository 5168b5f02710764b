# Language learner placement

A library, with a small command, that places Māori language learners on their community's own
progression. From what teachers have observed, it gives a level in each of listening, speaking,
reading and writing, a suggested class, any contradictions, and what to observe next.

## The command

    stet build
    tmp/main example --on 2027-01-07                  # everyone's levels and class
    tmp/main example --on 2027-01-07 --learner Hēmi   # one profile, and what to observe next
    tmp/main example --on 2027-01-07 --json           # each full placement, as a line of JSON

The first prints:

    learner  listening  speaking   reading  writing  class
    Hēmi     Māhuri*    Kākano?    -?       -?       Kōrero Mai*?
    Aroha    Pihinga*   Pihinga*?  -?       -        Whakawhiti Kōrero*
    Wiremu   -?         -?         -?       -?       Tīmatanga?

    ? not settled   * rests on an inferred ability   - no level yet

Without `--on`, the day is today. The command changes no files. It exits with 1 for a mistake in the
records or an unknown learner, and with 2 for a wrong option or a file that it can't read.

To start your own folder, copy example/. Its progression is made up, and isn't any community's.

| File | What it holds |
|-|-|
| progression.json | The `settings`, `levels` (lowest first), `abilities` and `classes` (beginners first), and for how many `recent_days` an occasion counts. `evidence` says how many occasions and settings decide an ability, and a level or an ability may have its own. |
| learners.csv | `learner` |
| occasions.csv | `occasion`, `date`, `setting`. List each class or gathering once. |
| observations.csv | `learner`, `ability`, `outcome`, `occasion`, `teacher`. The outcome is `shown` or `not yet`. If the learner had no chance to try, record nothing. |

## How it decides

- **An ability** is *shown* or *not yet* when its recent occasions, read from the newest back, first
  give one of those enough evidence. Otherwise it's *undecided*, *out of date* or *not observed*.
- It's *inferred* if it has `may_be_inferred`, an ability that builds on it is shown, its own
  evidence decides nothing, and nobody has recently recorded it as not yet.
- **A level** is reached when the skill's abilities at that level and below are all shown or inferred.
- **The class** is the last one listed whose `needs` are met. One that needs only listening suits
  people who understand well but rarely speak.
- **A contradiction** is teachers disagreeing about an occasion, an ability that was shown and then
  wasn't, or a prerequisite recorded as not yet when a harder ability is shown.
- **What to observe next** starts with contradictions, then what bears on the class, and then the
  levels. Each says how many more showings, in which settings, would settle it.

## The library

Everything in src/ but main.stet is the library, which uses no files and no clock. Build a
`Progression` (progression.stet), fill its `Records` (records.stet, or sheets.stet for CSV), and call
`place` (placement.stet). src/placement.tests runs this, and has its imports:

    today = time.Date { year: 2027, month: 1, day: 7 }
    var office = Records(Progression.from_json(progression_json))
    office.add_learner("Hēmi")
    office.add_occasion(Occasion { name: "Hui", date: today, setting: "marae" })
    office.observe(Observation {
      learner: "Hēmi",
      ability: "greets",
      outcome: :shown,
      occasion: "Hui",
      teacher: "Mere",
    })

    placed = place(office.progression, office.learner("Hēmi"), today)
    expect placed.skills.speaking.abilities[0].status == :undecided
    expect placed.observe_next[0].ability == "greets" and placed.observe_next[0].occasions == 1

## What's proved

These hold of every placement that the library returns.

- An ability with no observations is never reported as not yet, or as shown. Either status needs
  the ability's own number of recent occasions and settings.
- A skill's profile depends on no other skill's evidence, and recording an observation changes no
  other skill's evidence. So writing can't lower a speaking level.
- An ability's evidence has each named occasion once, however many teachers recorded it.
- An ability that counts without enough evidence of its own is marked as inferred, and so is a level
  that rests on it. That only happens where it's permitted, and never against a recent not yet.
- A level is reached exactly when every ability up to it is shown or inferred, and only a not yet
  rules one out. The class is the last one whose needs are met.

## What's only tested

- That an ability gets a status when it has earned it, which outcome wins when both have enough
  evidence, and that an inference comes from a harder ability that's shown. These, the levels and
  the class are compared with a plain model, on generated observations.
- What counts as settled, and that following the suggestions settles every placement.
- Contradictions, and the mark on a class that rests on an inference.
- Checking a progression, working out each ability's need, matching names, reading the files and
  printing. The largest test has 1,000 learners and 600,000 observations, which take about a second
  and 300 MB.
