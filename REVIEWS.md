# Reviews

## 2027-01-07, after renaming was added
**I found no bug.** I tried these on the built server and Postgres:
- 16,000 drawn steps of making, renaming, proposing, pruning, approving, retracting and downloading, spread over two copies of the server and compared with a model of my own. Also 150 races between two renames, a new vocabulary and a first proposal.
- A stranger, a reader and a key on routes that aren't theirs, and a member who is removed during an upload. Repeats with an `Idempotency-Key` across a rename, a change of role, a removal, and a server killed during an approval.
- Odd names, notes, numbers and cursors, misspelt and repeated fields, and NUL bytes.
- 300,000 merges, exactly 8 MiB of tokens and a byte more, 16 MiB proposals of repeats, and paging through whole histories among up to 3.7 million merges. 512 downloads at once of a full version all succeeded, in 87 s and 1 GB.

I didn't run an older build on the same database.

### For the owner to decide
README.md or NOTES.md names each of these gaps, and each could hurt a user.
1. **Seven busy teams hold up everyone's downloads.** Seven teams each approved 300,000 merges, and each sent one more write. Another team's download of one merge then took 49 s, in place of 0.01 s, which a job's timeout may not allow. (Some 3,000 writes piled up by one stranger held up nobody.)
2. **A researcher's slow uploads hold up their own team's writes.** `bob` began two proposals and sent each at 20 KB/s. The owner's `DELETE T/members/bob` waited 119 s, until they timed out. Revoking a key waits in the same queue.
3. **A mistyped name is taken for good.** After one proposal, even a rejected one, I renamed `fr` to `typo` and back. Making a vocabulary `typo` then got 409 `name_taken`, though there had never been a version to pin. This is the open question in NOTES.md.
4. **A job that's waiting for a first version gets 404 after a rename.** `french` had an open proposal and no version, and `GET french/versions` gave an empty list. Once it was renamed to `fr`, that gave 404, to an owner too, while `GET french` gave 200. NOTES.md has this rule, but README.md says that every route works under a former name.
5. **A first proposal can land in another vocabulary.** While one was being uploaded to `german`, the owner renamed that to `de` and made a new `german`. The proposal got 201 and went to the new one, since a name that's given up before the first proposal is free at once.

A removed member's key still downloads versions that are published later, as the owner has already decided.

## 2027-01-07, a second look
**I found one bug, of speed.** I saw no wrong answer and no lost data.

### Bug: listing what a large retraction took out can take minutes
**Input.** Postgres 15 has its default settings, and other teams hold about 4,800,000 merges, most of them in full vocabularies.
1. In a new vocabulary, publish `71`+`71` as version 1.
2. Publish 299,000 merges as version 2: `61`+`61`, and then each token so made with each of the 256 bytes, breadth first. Wait 75 s.
3. Send `POST V/retractions` with `{"token":"6161","with_dependents":true}`, which makes version 3. Wait 75 s.
4. Follow `next` through the 299 pages of `GET V/history?retracted_in=3`.

**The right answer** is those merges within seconds. The whole history has the same items and one more, and its pages took 2.3 s in all. Those of `?added_in=2` took 5.4 s. README.md says that a long past costs little time, and doesn't name this search as a slow one.

**What it did.** It listed all 299,000, but took 243 s. Even `&limit=1` took 1.4 s.

The time varies a lot, so one quick run doesn't show that it's mended. Similar retractions, as version 2 or 82 and among 3,600,000 to 4,500,000 other merges, took 18 s, 52 s, 58 s and about 14 minutes. In another, each page took about 8 s, and I stopped after nine. After I ran `analyze merge` by hand, the 243 s fell to 26 s. With no other vocabulary in the database, listing 25,000 retracted merges out of 299,080 took 9 s.

### What else I tried
All on the built server, and with no fault found:
- Three older builds on the same database: the first release, and those from before pruning and before renaming. I upgraded from them, ran old and new side by side, restarted the old one, and repeated an `Idempotency-Key` across the upgrade. The 500s were those that README.md describes.
- Database connections cut during an approval of 200,000 merges. It got 503, and two repeats made one version.
- Odd account names as members, logging out, 22 logins, making and revoking keys, and paging through keys and through teams with tied names.
- `HEAD`, `Range` and gzip on downloads, a chunked upload, a history of 1,024-byte tokens, and a repeat of a 25 MB `has_dependents` refusal.
- A reader's slow upload, and proposals that waited four minutes for their turn.
- One team downloading a full version 64 and 512 times at once. Another team's small download then took up to 4 s, and its proposal up to 7 s.

I didn't try restoring a backup. I have no gap to add to the five above.
