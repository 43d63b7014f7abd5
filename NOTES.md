# Notes

## Open questions
- **Does an example wait if its meaning was split, and the parts were merged again?** The spec asks
  an editor "when a meaning has become several", and also says that an example for a meaning "that
  has since been split" waits. It waits, with the merged meaning as the only candidate.
- **Does a regional spelling belong to an entry or to a meaning?** To a meaning, since the spec has
  it follow splits and merges. So after a split it waits for an editor, as an example does.
- **What makes the numbers differ between editions?** A meaning may be limited to some regions. An
  edition leaves out the other regions' meanings, and numbers the rest from 1.
- **How does an offline contributor name a meaning?** By its permanent id, which every entry and
  edition shows. A number isn't accepted, because it differs between editions as well as over time.
- **Who may write?** The spec doesn't say how someone becomes a contributor. Anyone may read and
  sign up, and an admin hands out the roles.

## Rules that must always hold
1. What I contributed is never lost, reworded or saved twice, however late or often I send it.
2. An example, a spelling or a cross-reference stays with its meaning through every merge and
   renumbering, and never lands on an unrelated one.
3. An example for a meaning that has since been split waits for an editor's choice.
4. One region's spelling never overwrites another's.
5. Sorting treats the longest matching letter of the project's alphabet as a single letter.
6. A cross-reference in my edition gives the number that its meaning has in that same edition.
7. Only editors change entries, meanings, regions and the alphabet, or choose where something goes.
