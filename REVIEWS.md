# Reviews

## 2027-01-07, at c887439 (a split's keeping part)
**No bug found.** All of this was tried on the built server:
- 60 random histories of 150 steps, each with a restart, against a model written for this review.
  They had splits with and without a keeping part, merges, withdrawals, renumberings, joins,
  transfers, late and repeated uploads, choices, moves, rejections and new alphabets. Entries,
  waiting lists, candidates and both regions' editions agreed with it.
- Wrong and misplaced `keeps`, odd Unicode, bad ids and offsets, and each protected route as a stranger,
  a reader, a contributor and an editor.
- 150 races among two keeping splits, a repeated upload, two opposite joins and a rejection. 14 kills
  around a split that keeps 6,000 contributions, which was always saved whole or not at all. A second
  server on the same data, and a journal cut short, which are both refused.
- Keeping splits in the dictionary that an earlier version saved (test/old_data).
- Each edit of the largest entry, keeping 10,000 (0.5 s) and 10,001 (409), waiting lists with 900
  candidates an item, 100,000 entries with 40 readers at once, and slow/large_reads.py.

### For the owner to decide
README.md or NOTES.md allows each of these, so they aren't counted as bugs. Each was seen, and could
hurt a user.
1. **An ordinary read of a large edition sometimes gets 500.** With 40,000 to 100,000 short entries
   and nobody else calling, 3 of 325 requests for `GET /editions/quito` got 500 `over_cpu`, at 70,000,
   75,000 and 85,000 entries. It says "ask for less at a time", though every page lays out the whole
   dictionary. What helps is to send it again. Is that acceptable for readers?
2. **One contributor can block others' uploads.** Once one had put 5,000 contributions on yaku,
   another's upload of an example for qucha and one for yaku got 409 `entry_full`, and saved neither.
   An editor can only reject them one request at a time. Should contributors have shares?
3. **Any contributor can change a published headword.** Quito's spelling "spam" for yaku headed that
   entry at once. So did U+3164, a filler that shows as nothing but isn't among README.md's invisible
   characters. No list shows editors the new spellings. Should a heading need approval?
4. **A keeping part doesn't get late work.** Quito's kucha, sent for lake just after lake was split
   with a keeping part, waits, and Quito's edition has qucha. Sent just before, it's kept. Contributors
   work offline, so this will be common. It's the open question in NOTES.md.
5. **A keeping part can take material out of every edition, with no warning.** A part limited to
   Cusco kept Quito's spelling mayo and a Quito example. Nothing waits, and Quito's headword went
   back to mayu. The ticket asks for this, and only the entry's page still shows them to an editor.
6. **Making someone an admin can't be undone.** After giving a member that role, setting it back to
   `reader` got 403 `outranked`.

## 2027-01-07, at 4861774 (where the last review didn't look)
**No bug found.** All of this was tried on the built server:
- **Upgrades.** 45 random histories, saved by builds of 1012af1, 69704e9 and 49dd6f9, then opened,
  sent again and edited further. The only answer that changed was an entry's waiting list from
  1012af1, which 4d9bdb9 changed on purpose. Old blank words and a self-reference didn't stop any edit.
  An upgrade of 60,000 entries and 400,000 contributions gave the same edition after 12 kills, and
  after running out of memory or file space. The version before joins refused upgraded data unharmed.
- **Sorting.** 1,500 odd words under 150 random alphabets of 0 to 200 letters. The order, homograph
  numbers, pages and searches agreed with a sort written for this review.
- **Storage.** Uploads until memory or file space ran out lost nothing. After 25 kills among four
  writers, every receipt held, nothing was saved twice, and no `revision` stood for two editions.
- **Load.** That large dictionary with up to 24 edition readers, beside uploads and joins, and with
  readers who hang up. There was no 5xx, and no write took over 0.4 s, though an edition took up to 23 s.
  Edits of an entry with 5,000 cross-references into a very long one took under 0.3 s.
- **Callers.** `idempotency-key` with a large reply, another member and a lowered role, logging out,
  a member at their limit, `ADMIN_NAME` set to a member's name, 1 MB ids, bad cursors and bad JSON.

### For the owner to decide
No stated rule forbids these, so they aren't counted as bugs. Each was seen, and could hurt a user.
The six above are still open.

7. **A large edition can't be fetched at one `revision` while work comes in.** Quito's six pages took
   8 to 9 s. With one Cusco spelling sent every 3 s, all 10 downloads had mixed revisions, though
   Quito's entries never changed. A reader who follows README.md would start again each time. Should
   there be a revision for each region, or a way to fetch the whole edition at once?
8. **A password can't be changed or reset.** There's no route for it, and after a restart with a new
   `ADMIN_PASSWORD` only the old one worked. With item 6, a leaked admin's password is good for ever.
   A contributor who forgets theirs needs a new account, and keys are per account: the same example
   and key from a second one was saved again, and the edition showed it twice.
9. **An editor can't find what was rejected.** It's on no list or page of theirs, unless they sent it,
   and its author's sending it again changes nothing. A move undoes a mistaken rejection, but only if
   the editor kept the id or asks the author for it.
10. **A reader can't search for the headword in their edition.** With Quito's headed kucha,
    `GET /entries?starts_with=kucha` found nothing, since it looks only at usual headwords.
11. **Restoring a backup uses revisions again.** Revision 2 was headed kucha before a restore, and
    was given again to a different edit after it. An upload that named a meaning made since the backup
    got 400 `unknown_meaning`, and was refused whole. README.md doesn't mention restoring.
12. **Anyone can sign up under a name that looks like another's.** "аdmin", with a Cyrillic а, was
    accepted beside "admin". `GET /members` has only ids, names and roles, so an admin could give a
    role to the wrong one.
