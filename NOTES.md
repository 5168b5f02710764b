# Notes

## Open questions about the spec
- **May a prerequisite be in another skill?** The spec keeps the skills separate, so a progression
  that has one is refused. It follows that speaking well never implies a listening ability.
- **What makes two records the same occasion?** Occasions are listed once, by name, and observations
  name them. If the office lists one gathering under two names, it counts twice.
- **How is evidence weighed?** The spec doesn't say. Recent occasions are read from the newest back,
  and the first outcome to have enough occasions and settings decides. "Not yet" needs as much
  evidence as "shown", so someone who is only ever seen to be shy in class may stay undecided.
- **Who is right when teachers disagree about an occasion?** Nobody is outvoted. The occasion counts
  for neither outcome, and is flagged.

## Rules that must always hold
1. An ability that nobody has observed is never recorded as failed.
2. Weak writing never lowers my speaking level, and no skill affects any other.
3. One occasion counts as one piece of evidence, however many teachers recorded it.
4. An inferred ability is always marked, and is only inferred where the teachers permit it.
5. I'm never given a level or a class without the recent evidence that the teachers ask for.
6. If my placement is uncertain, my teachers are told what to observe, and observing it settles it.
