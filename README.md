# Language learner placement

A library, with a small command, that places Māori language learners on their community's own
progression. From what teachers have observed, it gives a level in each of listening, speaking,
reading and writing, a suggested class, any contradictions, and what to observe next.

## The command

    stet build src/placement/main.stet -o tmp/main
    tmp/main example --on 2027-01-07                  # everyone's levels and class
    tmp/main example --on 2027-01-07 --learner Hēmi   # one profile, and what to observe next
    tmp/main example --on 2027-01-07 --json           # each full placement, as a line of JSON

The first prints:

    learner  listening  speaking   reading  writing  class
    Hēmi     Māhuri*    Kākano?    -?       -?       Kōrero Mai*?
    Aroha    Pihinga*   Pihinga*?  -?       -        Whakawhiti Kōrero*
    Wiremu   -?         -?         -?       -?       Tīmatanga?

    ? not settled   * rests on an inferred ability   - no level yet

Without `--on`, the day is today. The command changes no files. It exits with 1 for a mistake in the
records or an unknown learner, and with 2 for a wrong option or a file that it can't read.

To start your own folder, copy example/. Its progression is made up, and isn't any community's.

| File | What it holds |
|-|-|
| progression.json | The `settings`, `levels` (lowest first), `abilities` and `classes` (beginners first), and for how many `recent_days` an occasion counts. `evidence` says how many occasions and settings decide an ability, and a level or an ability may have its own. |
| learners.csv | `learner` |
| occasions.csv | `occasion`, `date`, `setting`. List each class or gathering once. |
| observations.csv | `learner`, `ability`, `outcome`, `occasion`, `teacher`. The outcome is `shown` or `not yet`. If the learner had no chance to try, record nothing. |

## How it decides

- **An ability** is *shown* or *not yet* when its recent occasions, read from the newest back, first
  give one of those enough evidence. Otherwise it's *undecided*, *out of date* or *not observed*.
- It's *inferred* if it has `may_be_inferred`, an ability that builds on it is shown, its own
  evidence decides nothing, and nobody has recently recorded it as not yet.
- **A level** is reached when the skill's abilities at that level and below are all shown or inferred.
- **The class** is the last one listed whose `needs` are met. One that needs only listening suits
  people who understand well but rarely speak.
- **Settled** means that no more observations are needed. Only a settled not yet rules out a level,
  and it isn't settled if an ability that builds on it has been shown since its evidence began, or
  if it's one bad day after the ability itself was shown.
- **A contradiction** is teachers disagreeing about an occasion, an ability that was shown and then
  wasn't, or a prerequisite recorded as not yet when a harder ability is shown.
- **What to observe next** starts with contradictions, then what bears on the class, and then the
  levels. Each says how many more showings, in which settings, would settle it.

## The library

The library uses no files and no clock. Add it to your project with `stet add DIR office/placement`,
and import what you need from `office/placement`. Build a `Progression`, fill its `Records`, and call
`place`. `office/placement/sheets` reads the CSV files, and `office/placement/report` words the result.
placement.tests runs this:

    today = time.Date { year: 2027, month: 1, day: 7 }
    var office = Records(Progression.from_json(progression_json))
    office.add_learner("Hēmi")
    office.add_occasion(Occasion { name: "Hui", date: today, setting: "marae" })
    office.observe(Observation {
      learner: "Hēmi",
      ability: "greets",
      outcome: :shown,
      occasion: "Hui",
      teacher: "Mere",
    })

    placed = place(office.progression, office.learner("Hēmi"), today)
    expect placed.skills.speaking.abilities[0].status == :undecided
    expect placed.observe_next[0].ability == "greets" and placed.observe_next[0].occasions == 1

## What's proved

Of the records:
- An observation is accepted exactly when its learner, ability and occasion are listed and it has a
  teacher. Its outcome goes on that learner's record, and no earlier one is lost. Every other learner
  and every other ability is left as it was, and one that's refused changes nothing.
- A learner's record has no outcome that wasn't observed of that learner and that ability.
- An ability's evidence has each listed occasion once, however many teachers recorded it.
- Each ability has the skill, the level, the need and the permission to infer that it was defined with.
- The classes are in the teachers' order, and each needs exactly the levels that they wrote for it.
- An occasion is listed with its date, and with its setting as the progression spells it.

Of every placement that the library returns:
- An ability is only reported as not yet if a teacher recorded that, of that learner and that ability.
- It's shown, or not yet, exactly when that outcome is the first to have enough recent occasions and
  settings, reading from the newest back.
- Such an ability is settled exactly when every occasion since its deciding evidence began agrees,
  and, for a not yet, no harder ability has been shown on or after that day, and it has been not yet
  on two different days from the day of each recent showing of its own.
- A skill's profile depends on no other skill's evidence. So writing can't lower a speaking level.
- An ability that counts without enough evidence of its own is marked as inferred, and names a harder
  one that's shown. That only happens where it's permitted, and never against a recent not yet. A
  level or a class is marked exactly when it needs an inferred ability.
- An inferred ability is settled exactly when a harder one is both shown and settled.
- A level is reached exactly when every ability up to it is shown or inferred, and ruled out exactly
  when one of those is a settled not yet. The class is the last one whose needs are met.
- A level or a class is settled exactly when the abilities that it needs are, and all later ones are
  ruled out. If a level isn't, an ability in that skill is suggested. If the class isn't, some ability is.

## Where the proofs stop

- They begin at a `Definition` and at calls of `Records`, and end at a `Placement`. They don't cover
  reading or printing, or show that a call never panics.
- A `Learner` can only come from `Records`, but it's up to you to place them on the progression that
  those records were made with.
- "Harder" is each ability's list of those that build on it. Working that out from the prerequisites
  is only tested.
- Two names are the same if they have the same key. Which spellings share a key is only tested.

## What's only tested

On generated progressions and observations, where needs, windows, prerequisites, levels and classes
all vary (src/generated.tests):
- Placements are compared with a plain model (src/model.tests). Besides what's proved, that covers
  the contradictions, that an ability is inferred whenever it may be, telling undecided from out of
  date and not observed, which classes are still open, and which abilities are suggested, why and in
  what order.
- Each suggestion asks for just enough showings, and following the suggestions settles every
  placement. That's for showings on later days than the rest, and as of one day, since evidence that
  grows too old can unsettle it again.
- One bad day after a good run is flagged and suggested, and rules out no level. A bad day for every
  ability that's unsettled changes no status, level or class that was settled.
- The order of the rows, and more teachers who agree, change no status, class or suggestion.
- The roster and the profile mark all that's inferred, and each level or class that isn't settled.
- Prerequisites that cross skills, go up a level or go in a circle are refused.

On examples: a progression's other checks, matching names, reading the files, the rest of what's
printed, exit codes, and using the library from another project. The largest test has 1,000 learners
and 600,000 observations, which take about a second and 300 MB.
