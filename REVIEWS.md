# Reviews

## 2027-01-07, at c887439 (a split's keeping part)
**No bug found.** All of this was tried on the built server:
- 60 random histories of 150 steps, each with a restart, against a model written for this review.
  They had splits with and without a keeping part, merges, withdrawals, renumberings, joins,
  transfers, late and repeated uploads, choices, moves, rejections and new alphabets. Entries,
  waiting lists, candidates and both regions' editions agreed with it.
- Wrong and misplaced `keeps`, odd Unicode, bad ids and offsets, and each protected route as a stranger,
  a reader, a contributor and an editor.
- 150 races among two keeping splits, a repeated upload, two opposite joins and a rejection. 14 kills
  around a split that keeps 6,000 contributions, which was always saved whole or not at all. A second
  server on the same data, and a journal cut short, which are both refused.
- Keeping splits in the dictionary that an earlier version saved (test/old_data).
- Each edit of the largest entry, keeping 10,000 (0.5 s) and 10,001 (409), waiting lists with 900
  candidates an item, 100,000 entries with 40 readers at once, and slow/large_reads.py.

### For the owner to decide
README.md or NOTES.md allows each of these, so they aren't counted as bugs. Each was seen, and could
hurt a user.
1. **An ordinary read of a large edition sometimes gets 500.** With 40,000 to 100,000 short entries
   and nobody else calling, 3 of 325 requests for `GET /editions/quito` got 500 `over_cpu`, at 70,000,
   75,000 and 85,000 entries. It says "ask for less at a time", though every page lays out the whole
   dictionary. What helps is to send it again. Is that acceptable for readers?
2. **One contributor can block others' uploads.** Once one had put 5,000 contributions on yaku,
   another's upload of an example for qucha and one for yaku got 409 `entry_full`, and saved neither.
   An editor can only reject them one request at a time. Should contributors have shares?
3. **Any contributor can change a published headword.** Quito's spelling "spam" for yaku headed that
   entry at once. So did U+3164, a filler that shows as nothing but isn't among README.md's invisible
   characters. No list shows editors the new spellings. Should a heading need approval?
4. **A keeping part doesn't get late work.** Quito's kucha, sent for lake just after lake was split
   with a keeping part, waits, and Quito's edition has qucha. Sent just before, it's kept. Contributors
   work offline, so this will be common. It's the open question in NOTES.md.
5. **A keeping part can take material out of every edition, with no warning.** A part limited to
   Cusco kept Quito's spelling mayo and a Quito example. Nothing waits, and Quito's headword went
   back to mayu. The ticket asks for this, and only the entry's page still shows them to an editor.
6. **Making someone an admin can't be undone.** After giving a member that role, setting it back to
   `reader` got 403 `outranked`.
