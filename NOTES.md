# Notes

## Open questions
None.

## Rules that must always hold
1. What I contributed is never lost, reworded or saved twice, however late or often I send it. So one
   region's spelling never overwrites another's.
2. A contribution stays with its meaning through every merge, renumbering, join and transfer, and
   never lands on an unrelated one. No join or transfer changes its status, whenever it's sent.
3. What's given for a meaning that's split, before the split or after, waits for an editor's choice.
   Only a keeping part can spare it that, and a split with none moves no contribution.
4. What a split keeps is on the keeping part and no other. The split is saved with all of it, or not
   at all.
5. No split puts a region's spelling or example on a part that the region doesn't use.
6. No move or choice leaves a cross-reference pointing at its own meaning.
7. Every current meaning is in exactly one entry, with exactly one number.
8. A cross-reference in my edition gives the number that its meaning has in that same edition.
9. Sorting treats the longest matching letter of the project's alphabet as a single letter.
10. Which of README.md's apostrophes I type, or which of its invisible characters I paste, never
    changes where a word is filed.
11. Only editors change entries, meanings, regions and the alphabet, or choose where something goes.
12. Only I or an admin can change my password, and then neither the old one nor my old tokens work.
13. There's always at least one admin.

## Other rules
**Meanings**
- Splits and merges stay within one entry, and the new meanings get new ids.
- Editing a retired meaning gets 409.
- A contributor names a meaning by its id. A number isn't accepted, because it differs between
  editions as well as over time.
- A meaning with no `regions` is used everywhere. Unless the editor gives others, parts have the
  regions of what was split, and a merged meaning has those of all its sources.
- An entry with no current meanings leaves the lists and editions until it gets one.

**A part that keeps**
- A kept contribution's `meaning` or `target` becomes that part, as after an editor's choice.
- A region's material waits if the region doesn't use the part, even if it didn't use the split
  meaning either. An editor may still choose that part for it.
- A rejected contribution stays on the old meaning. So if a move restores a cross-reference by naming
  only its other end, it waits.
- `too_many_to_keep` comes after every other refusal of a split. A cross-reference with both ends on
  the meaning counts once toward it.

**Joins and transfers**
- A joined entry's waiting list is that of the entry that it became.
- A retired meaning belongs to its home's entry. With no home, it belongs to the entry in which it
  lost it, or the one that this entry became. A contribution belongs where its `meaning` does.
- Refusals come in this order: a bad body (400), an unknown `:id` (404), an entry into itself or an
  unknown `into` (400), a joined entry at either end (409), the meanings as in a merge, and the limits.

**Contributions**
- What waits after a split still waits if the parts are merged again, with the merged meaning as its
  only candidate.
- A regional spelling belongs to a meaning, and not to its entry. If it suits both parts of a split,
  send it again for the other.
- Quito's spelling or example for a meaning that only Cusco uses is attached. It's in no edition
  until the meaning is used in Quito.
- What was on a withdrawn meaning waits with no candidates, until it's moved or rejected.
- A cross-reference can't be sent with the same meaning at both ends. A merge may bring its ends
  together, even before it's uploaded, and it then stays attached.
- Every other refusal of a move or a choice, including `entry_full`, comes before `self_reference`.
- Candidates may be in any entry. The oldest entry's come first, and then they go by number. Any of
  them can be chosen, if its entry has room.
- An entry's `waiting` counts the contributions that belong to it and wait, at either end. Its waiting
  list has those, the cross-references whose waiting target belongs to it, and whatever has a
  candidate there, once each.
- The first choice stands, and a second gets 409. A move corrects one.
- An upload is saved whole or not at all. A key that's sent again with anything different gets 409,
  and with the same content changes nothing, even after a choice or a rejection.
- `entry_full` comes only if nothing else is wrong with any item of the upload. It comes before the
  refusal for a member's own limit.
- A headword or a spelling is blank with any of Unicode's spaces among its invisible characters. One
  that's already saved stays, and can head an entry, until an editor changes or rejects it. Sending
  such a spelling again gets its receipt.

**Editions**
- An edition leaves out the meanings that its region doesn't use, and numbers the rest from 1.
- An entry is headed and sorted by the region's oldest spelling of its first meaning that has one, or
  else by its usual headword.
- A spelling needs no approval, so any contributor's can head an entry until an editor rejects it.
- A meaning's spellings are shown once, as first sent, if they differ only in the characters that
  README.md lists, or in composed and separate accents. A capital makes another spelling. Equal
  examples are all shown.
- Entries that are spelled alike in an edition get homograph numbers, oldest first.
- A cross-reference is left out if its target isn't in the edition, or if merges have made it a repeat
  or turned it on itself.

**Sorting**
- A new project has Southern Quechua's alphabet, until an editor replaces it.
- Case, and composed or separate accents, make no difference. So U+1FEF and U+1FFD, which Unicode
  defines as the same as ` and ´, are apostrophes with them.
- Unless they're letters, a space sorts before the alphabet, and other characters after it in
  Unicode's order. That includes hyphens and accented vowels.
- A space counts even if only invisible characters come before it or after it.
- `starts_with` compares characters, so `ch` also finds words that begin with chh.

**Accounts and limits**
- A new member is a reader.
- An admin who sets a member's password knows it, and can act as that member until they change it.
- A password has 8 characters to 4,096 bytes, and can't be a common one or the member's own name.
- A reset's refusals come in this order: a bad body or password (400), the admin's own id (403), an
  unknown one (404), and a password that's the member's name (400).
- There can be 100,000 entries, counting joined ones, 200 regions and 200 letters of up to 32 bytes.
- An entry's limits count what belongs to it now, apart from rejected contributions. Contributors get
  no separate shares of an entry, so one of them can fill it.
- A member can have 100,000 contributions.
- A request can have 4 MiB, 500 contributions or 100 new meanings. A headword, spelling, name or key
  can have 200 bytes, and a gloss, sentence or translation 2,000.
- A page has up to 200 items, or 10,000 entries in an edition. It ends early if they're very long.
