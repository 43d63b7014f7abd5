# Notes

## Open questions
None.

## Rules that must always hold
1. What I contributed is never lost, reworded or saved twice, however late or often I send it.
2. An example, a spelling or a cross-reference stays with its meaning through every merge and
   renumbering, and never lands on an unrelated one.
3. An example for a meaning that has since been split waits for an editor's choice.
4. One region's spelling never overwrites another's.
5. Sorting treats the longest matching letter of the project's alphabet as a single letter.
6. A cross-reference in my edition gives the number that its meaning has in that same edition.
7. Only editors change entries, meanings, regions and the alphabet, or choose where something goes.
8. Which of README.md's apostrophes I type, or which of its invisible characters I paste, never
   changes where a word is filed.
9. No move or choice leaves a cross-reference pointing at its own meaning.
10. A join or a transfer never changes a contribution's status, or which meaning it's on, whether
    it's sent before or after.
11. Every current meaning is in exactly one entry, with exactly one number.
12. What a split keeps is on the keeping part and no other, in its author's words.
13. A split is saved with all that it keeps, or not at all.
14. A split with no keeping part moves no contribution, so all that was on its meaning waits.
15. No split puts a region's spelling or example on a part that the region doesn't use.
16. Only I or an admin can change my password, and then neither the old one nor my old tokens work.
17. There's always at least one admin.

## Other rules
**Meanings**
- Splits and merges stay within one entry. They retire their meanings, and the new ones get new ids.
- The parts of a split take its place in the numbering. A merged meaning takes its earliest source's.
- Editing a retired meaning gets 409.
- A contributor names a meaning by its permanent id, which every entry and edition shows. A number
  isn't accepted, because it differs between editions as well as over time.
- A meaning with no `regions` is used everywhere. Unless the editor gives others, parts keep the
  regions of what was split, and a merged meaning has those of all its sources.
- An entry with no current meanings leaves the lists and editions until it gets one. Nothing is ever
  deleted.

**A part that keeps**
- It takes each end of a contribution whose home was the split meaning. That counts as the editor's
  choice, so the contribution's `meaning` or `target` is then that part.
- A spelling or an example waits instead if it names a region that doesn't use the part, even if that
  region didn't use the split meaning either. An editor may still choose that part for it.
- It takes nothing that's rejected, no end that already waits, and neither end of a cross-reference
  that merges have turned on itself.
- A rejected contribution stays on the old meaning. So if a move restores a cross-reference by naming
  only its other end, it waits.
- `too_many_to_keep` comes after every other refusal of a split. Its count includes what's left to
  wait: other regions' material, and the cross-references that merges have turned on themselves, once
  each.

**Joins and transfers**
- A meaning that travels keeps its id, gloss and regions, and stays current. It goes after the
  receiving entry's meanings, and those that are left close up.
- The receiving entry keeps its id, usual headword and age. A joined entry never comes back. Reading
  it, or its waiting list, answers as for the entry that it became. Editing it, or naming it as
  `into`, gets 409 `retired`.
- A retired meaning belongs to its home's entry. With no home, it belongs to the entry in which it
  lost it, or the one that this entry became. A contribution belongs where its `meaning` does.
- Refusals come in this order: a bad body (400), an unknown `:id` (404), an entry into itself or an
  unknown `into` (400), a joined entry at either end (409), the meanings as in a merge, `too_many`,
  and `entry_full`.

**Contributions**
- Unless a part keeps it, what was already attached to a meaning waits after a split too, just as
  late work does.
- It still waits if the parts are merged again, with the merged meaning as its only candidate.
- A regional spelling belongs to a meaning, and not to its entry. So after a split it's kept or
  waits, as an example does.
- Quito's spelling or example for a meaning that only Cusco uses stays attached. It's in no edition
  until the meaning is used in Quito.
- A contribution has one home. If a spelling suits both parts of a split, send it again for the other.
- What was on a withdrawn meaning waits with no candidates, until it's moved or rejected.
- A cross-reference waits while either end does. It can't be sent with the same meaning at both ends.
- A merge may bring its ends together, even before it's uploaded. It then stays attached. Every other
  refusal of a move or a choice, including `entry_full`, comes before `self_reference`.
- The candidates are the current meanings that the waiting one has become, in whichever entries: the
  oldest entry's first, then by number. Any of them can be chosen, if its entry has room.
- An entry's `waiting` counts the contributions that belong to it and wait, at either end. Its waiting
  list has those, the cross-references whose waiting target belongs to it, and whatever has a
  candidate there, once each.
- The first choice stands, and a second gets 409. A move corrects one, and also undoes a rejection.
- An upload is saved whole or not at all. A key that's sent again with anything different gets 409,
  and with the same content changes nothing, even after a choice or a rejection.
- `entry_full` comes only if nothing else is wrong with any item of the upload. It comes before the
  refusal for a member's own limit.
- A headword or a spelling is blank with any of Unicode's spaces among its invisible characters. One
  that's already saved stays, and can head an entry, until an editor changes or rejects it. Sending
  such a spelling again gets its receipt.

**Editions**
- They leave out what's waiting or rejected, and other regions' spellings and examples.
- A meaning may be limited to some regions. An edition leaves out the other regions' meanings, and
  numbers the rest from 1.
- An entry is headed and sorted by the region's oldest spelling of its first meaning that has one, or
  else by its usual headword.
- A spelling needs no approval, so any contributor's can head an entry until an editor rejects it.
- A meaning's spellings are shown once, as first sent, if they differ only in the characters that
  README.md lists, or in composed and separate accents. A capital makes another spelling. Equal
  examples are all shown.
- Entries that are spelled alike in an edition get homograph numbers, oldest first.
- `starts_with` looks only at the headword that the edition shows, and not at the usual one or at
  other spellings. It changes no homograph number, and leaves out no cross-reference.
- A cross-reference is left out if its target isn't in the edition, or if merges have made it a repeat
  or turned it on itself.

**Sorting**
- A new project has Southern Quechua's alphabet, until an editor replaces it.
- Case, and composed or separate accents, make no difference. So U+1FEF and U+1FFD, which Unicode
  defines as the same as ` and ´, are apostrophes with them.
- Unless they're letters, a space sorts before the alphabet, and other characters after it in
  Unicode's order. That includes hyphens and accented vowels.
- A space counts even if only invisible characters come before it or after it.
- `starts_with` compares characters, so `ch` also finds words that begin with chh.

**Accounts and limits**
- Anyone may read and sign up. A new member is a reader, and an admin hands out the other roles. An
  admin can change anyone's role but their own.
- An admin who sets a member's password knows it, and can act as that member until they change it.
- A password has 8 characters to 4,096 bytes, and can't be a common one or the member's own name.
- A reset's refusals come in this order: a bad body or password (400), the admin's own id (403), an
  unknown one (404), and a password that's the member's name (400).
- There can be 100,000 entries, counting joined ones, 200 regions and 200 letters of up to 32 bytes.
- An entry can have 1,000 meanings, counting retired ones, and 5,000 contributions that aren't
  rejected. Both count what belongs to it now. A member can have 100,000 contributions.
- Contributors get no separate shares of an entry, so one of them can fill it.
- A request can have 4 MiB, 500 contributions or 100 new meanings. A headword, spelling, name or key
  can have 200 bytes, and a gloss, sentence or translation 2,000.
- A page has up to 200 items, or 10,000 entries in an edition. It ends early if they're very long.
