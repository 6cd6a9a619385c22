# Reviews

## 2027-01-07, after renaming was added
**I found no bug.** I tried these on the built server and Postgres:
- 16,000 drawn steps of making, renaming, proposing, pruning, approving, retracting and downloading, spread over two copies of the server and compared with a model of my own. Also 150 races between two renames, a new vocabulary and a first proposal.
- A stranger, a reader and a key on routes that aren't theirs, and a member who is removed during an upload. Repeats with an `Idempotency-Key` across a rename, a change of role, a removal, and a server killed during an approval.
- Odd names, notes, numbers and cursors, misspelt and repeated fields, and NUL bytes.
- 300,000 merges, exactly 8 MiB of tokens and a byte more, 16 MiB proposals of repeats, and paging through whole histories among up to 3.7 million merges. 512 downloads at once of a full version all succeeded, in 87 s and 1 GB.

I didn't run an older build on the same database.

### For the owner to decide
README.md or NOTES.md names each of these gaps, and each could hurt a user.
1. **Seven busy teams hold up everyone's downloads.** Seven teams each approved 300,000 merges, and each sent one more write. Another team's download of one merge then took 49 s, in place of 0.01 s, which a job's timeout may not allow. (Some 3,000 writes piled up by one stranger held up nobody.)
2. **A researcher's slow uploads hold up their own team's writes.** `bob` began two proposals and sent each at 20 KB/s. The owner's `DELETE T/members/bob` waited 119 s, until they timed out. Revoking a key waits in the same queue.
3. **A mistyped name is taken for good.** After one proposal, even a rejected one, I renamed `fr` to `typo` and back. Making a vocabulary `typo` then got 409 `name_taken`, though there had never been a version to pin. This is the open question in NOTES.md.
4. **A job that's waiting for a first version gets 404 after a rename.** `french` had an open proposal and no version, and `GET french/versions` gave an empty list. Once it was renamed to `fr`, that gave 404, to an owner too, while `GET french` gave 200. NOTES.md has this rule, but README.md says that every route works under a former name.
5. **A first proposal can land in another vocabulary.** While one was being uploaded to `german`, the owner renamed that to `de` and made a new `german`. The proposal got 201 and went to the new one, since a name that's given up before the first proposal is free at once.

A removed member's key still downloads versions that are published later, as the owner has already decided.
