# Notes

## Open questions about the spec
- **May a prerequisite be in another skill?** The spec keeps the skills separate, so a progression
  that has one is refused. It follows that speaking well never implies a listening ability.
- **What makes two records the same occasion?** Occasions are listed once, by name, and observations
  name them. If the office lists one gathering under two names, it counts twice. Merging those
  with one date and setting would stop that, but would also merge a morning and an evening class.
- **How is evidence weighed?** The spec doesn't say. Recent occasions are read from the newest back,
  and the first outcome to have enough occasions and settings decides. "Not yet" needs as much
  evidence as "shown", so someone who is only ever seen to be shy in class may stay undecided.
- **Who is right when teachers disagree about an occasion?** Nobody is outvoted. The occasion counts
  for neither outcome, and is flagged.
- **Can one bad day undo an ability?** Yes, if it has as many not yets as the teachers ask for, and
  the level drops. But it's flagged, and nothing is settled until a later day confirms it. The level
  could be held until then, but that would overrule the teachers' own need for evidence.
- **How much evidence for a harder ability reopens a not yet?** One recent, undisputed showing of
  any ability that builds on it, even if that's too little to decide the harder one. Teachers are
  asked to look again, which costs less than leaving someone in too low a class.
- **Should the roster show contradictions?** Only the profile and the JSON do. So a settled not yet
  below a harder ability that's shown lowers a level, with no mark in the roster.
- **May a CSV cell run over several lines?** Yes, as the format allows. So in a file that's edited by
  hand, two ditto marks (") for the teacher quote all that's between them, and those rows are lost
  with no warning. Refusing a teacher's name that has a line break would catch that.

## Rules that must always hold
1. An ability that nobody has observed is never recorded as failed.
2. Weak writing never lowers my speaking level, and no skill affects any other.
3. One occasion counts as one piece of evidence, however many teachers recorded it.
4. An inferred ability is always marked, and is only inferred where the teachers permit it.
5. I'm never given a level or a class without the recent evidence that the teachers ask for.
6. If my placement is uncertain, my teachers are told what to observe, and observing it settles it.
7. An inference is never surer than what it comes from.
8. One bad day at something that I've recently shown is flagged, and never settles it as not yet.

## Other rules
- Names match whatever their case, spacing or invisible characters, but macrons count: Hemi isn't
  Hēmi. A teacher's name is printed as it was first spelled.
- A name that isn't listed, a name listed twice, or a blank outcome or teacher is refused, and then
  nobody is placed. So is an unknown field in the progression.
- Extra CSV columns are ignored. But no heading may be repeated, and each row needs a cell for each.
- A progression is refused if prerequisites go in a circle or up a level, an ability needs more
  settings than there are, a class needs a level at which that skill has no abilities, or a later
  class needs no more than an earlier one.
- An occasion that's exactly `recent_days` old still counts. One that's after the day of placement is
  left out, and named in the output.
- If both outcomes have enough evidence from the same day onward, the ability is undecided.
- A teacher who records both outcomes for one occasion disputes it. To correct a row, change it.
- Inference reaches through a chain of prerequisites, even past one that may not be inferred.
- A level at which a skill has no abilities is passed over, and never awarded in that skill. A skill
  with no abilities at all is "n/a" in the roster.
- An inferred ability is settled only if a harder one is both shown and settled.
- Any other ability is settled if it's decided and every occasion since its deciding evidence began
  agrees. A not yet must also be newer than the evidence for any harder ability: each occasion that
  decides it is on a later day than every recent showing of one that builds on it.
  And if the ability itself was recently shown, it must have been not yet on two days from then on.
- Only a settled not yet rules out a level, or a class that needs that level.
- A disagreement or a slip stops being flagged once later occasions decide the ability, and a slip
  never does on its own day. A not yet below a shown ability stays flagged, but isn't suggested again
  once it's settled. One that's reopened by too few showings to decide the harder ability isn't flagged.
- The showings that a suggestion asks for have to be on a later day than the last not yet or dispute.
- Abilities above the next level are suggested only if they're contradicted, or the learner has begun
  to show them and their level isn't ruled out.
- Someone who hasn't been observed is offered a class that has no needs, marked as not settled.
