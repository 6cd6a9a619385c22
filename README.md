# Shared Merge Table Ledger

An HTTP service on Postgres, where teams propose, review and retract the merges of a tokenizer's vocabulary, and training jobs download numbered versions that never change. A token is a string of bytes, written in hex, and a merge joins a `left` and a `right` token. NOTES.md has the rules.

## Running it
`stet build` writes tmp/main. It needs Postgres 14 or later, and makes its own tables.

    DATABASE_URL=postgres://me@localhost/ledger tmp/main

Without a database at hand, `kit/bin/with-database tmp/main` starts one for development. The server listens on `HOST` and `PORT`, or 127.0.0.1:8080, and `HOSTS` lists the names that it answers to. It's meant for a private network, since anyone who can reach it can sign up, with no limit on their rate or disk.

This publishes `t+h`, `th+e` and `i+n`, retracts `th`, and downloads both versions:

```sh
S=http://127.0.0.1:8080
field() { python3 -c "import json, sys; print(json.load(sys.stdin)['$1'])"; }
ME=$(curl -s $S/accounts --json '{"name":"ann","password":"a long password"}' | field token)
ann() { curl -s -w '\n' -H "Authorization: Bearer $ME" "$@"; }

TEAM=$S/teams/$(ann $S/teams --json '{"name":"Lab"}' | field id)
ann $TEAM/vocabularies --json '{"name":"english"}'
V=$TEAM/vocabularies/english
ann $V/proposals --json '{"merges":[{"left":"74","right":"68"},{"left":"7468","right":"65"},{"left":"69","right":"6e"}]}'
ann $V/proposals/1/approve --json '{}'
ann $V/retractions --json '{"token":"7468"}'    # refused, with a list of its dependents
ann $V/retractions --json '{"token":"7468","with_dependents":true}'
ann $V/history

KEY=$(ann $TEAM/keys --json '{"label":"training","password":"a long password"}' | field key)
curl -s -H "Authorization: Bearer $KEY" $V/versions/1/merges.csv $V/versions/2/merges.csv
```

## Routes
T stands for `/teams/:team`, and V for `T/vocabularies/:name`. A member is a `reader`, a `researcher` or an `owner`, and each role may do what the earlier ones may. Fields in brackets are optional.

| Route | Who | What it takes and does |
|-|-|-|
| `POST /accounts`, `POST /login` | anyone | `name`, `password`. Returns a bearer `token`, which `POST /logout` ends |
| `POST /teams`, `GET /teams` | signed in | `name`. Makes a team that you own, or lists yours |
| `GET T/members` | reader | |
| `PUT T/members/:name` | owner | `role`. Adds the account, or changes its role |
| `DELETE T/members/:name` | owner, or that member | |
| `POST T/keys` | owner | `label`, your `password`. Returns a script's `key`, only this once |
| `GET T/keys` | owner | Each has its maker's account name in `made_by`, and `maker_in_team`, which is true if they're a member now, in any role |
| `DELETE T/keys/:id` | owner | Revokes the key |
| `POST T/vocabularies` | researcher | `name`, of up to 64 of `a-z 0-9 - _ .` |
| `GET T/vocabularies`, `GET V` | reader | Each has its `latest_version` |
| `POST V/rename` | owner | `name`, of the same form. Returns what `GET V` does, or 409 `name_taken` |
| `POST V/proposals` | researcher | `merges` to add, tokens to `retract`, or both, and [`with_dependents`, `note`] |
| `GET V/proposals`, `GET V/proposals/:number` | reader | Each has `merge_count`, `retract_count` and `based_on`, and a single one also has its `merges` and `retracts`. The list takes [`?status=`] `open`, `approved` or `rejected` |
| `POST V/proposals/:number/approve` | researcher | [`note`]. Publishes one version, in which its `retracts` are gone and its `merges` take the next ranks |
| `POST V/proposals/:number/reject` | researcher | [`note`] |
| `POST V/retractions` | researcher | `token`, [`with_dependents`, `note`, `if_latest`]. Publishes a version without the merge that makes that token. With `if_latest`, it's refused unless that's still the latest version |
| `GET V/versions`, `GET V/versions/:number` | reader or key | |
| `GET V/versions/:number/merges.csv` | reader or key | The columns are `rank,left,right,token` |
| `GET V/history` | reader | Each merge, with who added and who retracted it. `retraction_approved_by` is null unless a proposal retracted it. It takes [`?token=`, `?added_in=`, `?retracted_in=`] |

**After someone leaves a team, an owner should check `GET T/keys`.** A key works until it's revoked, so that running jobs go on. Whoever kept one can still download every version, so replace and revoke those whose `maker_in_team` is false.

A list has `items`, and a `next` to send as `?after=`. An error has a code in `error`, and a `message`. A merge that doesn't fit gets 409 `unknown_input` or `duplicate_token`, whose `field` says which merge it is. A direct retraction gets 409 `no_such_merge`, `not_latest`, or `has_dependents` with the `dependents` and their ranks. To retry a proposal, a review, a retraction or a rename safely, send an `Idempotency-Key` header.

## Pruning
One proposal can retract many merges and replace them. This one takes out `the` with all that's built from it, and makes it again from `t+he`:

    {"retract":["746865"],"with_dependents":true,"merges":[{"left":"68","right":"65"},{"left":"74","right":"6865"}]}

In `retract`, order doesn't matter and repeats count once. The proposal is checked against the latest version, and gets the first of these 409s that applies:
1. `no_such_merge`, whose `field` is the first `retract[i]` that no merge makes.
2. `has_dependents`, with the merges that depend on named ones and aren't named, unless it says `with_dependents`.
3. `over_quota`, if what would be left and the new merges together pass a limit.
4. `unknown_input` or `duplicate_token`, judged against what would be left.

What it retracts is then fixed. `retracts` shows each merge's `rank`, `left`, `right` and `token`, and whether it was `named`. The ranks are those of version `based_on`, which is null if it retracts nothing. Approval gets 409 `stale` if one of those merges has been retracted since, even if its token was made again, or if another merge now depends on one. Otherwise checks 3 and 4 are made again. A refused proposal stays open.

A build from before pruning shows only such a proposal's new merges, so don't review on one. If it tries to approve one, the database refuses, and the request gets a 500.

## Renaming
A renamed vocabulary keeps its versions, proposals and history, and is listed under its new name.

**Every name that it has had goes on working, and stays taken,** whether or not it had a proposal or a version. So a job which pinned `test2/versions/1` always gets the same file, and one that's waiting for a first version goes on getting an empty list. Every route works under a former name, where `GET V` shows the current one, and a download is named after the path that you used. A vocabulary can go back to a former name, but giving that to another gets 409 `name_taken`, whose `message` has the holder's current name.

A build from before renaming knows a vocabulary only by the first name that it has kept. If it tries to make a vocabulary under one of the later names, the database refuses, and the request gets a 500. So does a build that freed names, if it tries to rename a vocabulary that has no proposal. Names that it has already freed stay free.

## Limits
A token has up to 1,024 bytes, a note 2,000 characters and a proposal 16 MiB of JSON, which has to arrive within two minutes. It holds up no other request meanwhile. A version has up to 300,000 merges and 8 MiB of tokens, and merges that would take the latest one past either get 409 `over_quota`. Retracted merges don't count, and nothing limits how many a vocabulary has had. A vocabulary has up to 100 open proposals. A team has up to 1,000 vocabularies, and someone who still owns 100 teams that they made can't make another.

Each publication loads the latest version, and the team's other writes wait for it, for up to five minutes. For a full version, a download took under a second and a small change about 1 s. Approving all of it at once took 14 s, retracting all of it 22 s, and the server used up to 300 MB. A rename doesn't touch the merges, and took 0.03 s. Nothing limits how many names a vocabulary has had.

Proposing to retract 1,000 of 32,000 merges took 0.1 s, and approving that 0.2 s. Naming all of 300,000 took 2 s and 21 s. Replacing all of a full version took 35 s, and the server used up to 500 MB. A proposal keeps a copy of each merge that it retracts, including dependents.

A long past costs disk, but little time. With 1,000 merges left after 600,000 had been retracted, a small change or its download took 0.01 s. The database counts a vocabulary's versions at each publication, which took 0.5 s with 1,200,000 of them. An old version's download and a search of the history by token may pass over the past, which took about a second for 600,000 long merges.

Paging through a history of 299,000 merges took about a second, and about as long with `?added_in=`, `?retracted_in=` or both. Such a search passes over the history once if it has more than four pages. Finding a version of one merge there took 0.002 s.

A server works on one write at a time for each team, two for each person and eight in all, and queues the rest. That's half of its 16 database connections, which `SQL_POOL` sets, so with six or more there are always some for reads. While twelve teams each approved 300,000 merges, a small download took under a second, and all of their writes were done in 40 s. These limits remain:
- While eight teams are publishing, everyone's writes wait for one of them to finish, even revoking a key. So do those of someone who has writes under way in two busy teams.
- A write that hasn't finished five minutes after it was sent gets a 5xx, and may be sent again.
- If some 500 writes are waiting, other requests can be held up.
- Reads aren't queued, so dozens of full downloads at once can delay other teams by seconds.

## What's proved
**The rules for changing a table.** Every approval and retraction goes through this code.
- In each published version, every merge's inputs are base bytes or tokens of lower rank, and no two merges make the same token. A rank is a place in a list, so ranks have no gaps or repeats.
- No publication takes a version past 300,000 merges or 8 MiB of tokens, and a change that stays within both is never refused for room.
- A retraction, direct or proposed, is refused if no merge makes a token that you named, or if it has dependents that you didn't ask to retract. Otherwise it covers exactly the merges that you named and their dependents.
- A direct retraction makes one version, in which the other merges keep their order.
- A proposal's `retracts` are in order, each with its right rank and whether you named it.
- An open proposal is refused at approval just when it's stale, or its table would break the rules or limits above. The table is then unchanged.
- Otherwise its approval makes one version. All of its `retracts` were there and go, the rest keep their order, and its new merges take the next ranks. No merge that stays depends on one that went, even if that token is made again.

The routes around this code are only tested: that they pass on what you sent, and that a proposal is saved, shown and approved with the same `merges`, `retracts` and `based_on`. So is what a refusal says. Its list of dependents and its first missing token are proved to be worked out correctly, but not to reach the reply.

**What a publication saves.**
- It adds exactly one version, and every earlier version's table stays as it was.
- No merge is dropped from the history or rewritten, and each one that's added or retracted is marked with the new version's number.
- The saved merges make up the new version's table, and a token's hex reads back as the same bytes.

This is proved of the rows that are to be written. The SQL that loads and writes them is only tested, and so is who the history says added or retracted a merge.

**A download.** Given the rows that the database returns, the file is right to the byte. It has the header, and then a line for each merge of the version that you asked for, in order, with ranks from zero and tokens in lowercase hex.

Finding those rows is only tested: that a name, current or former, leads to the right vocabulary, and that the query returns all of that version's rows and no other vocabulary's. So are the HTTP headers, and that a download isn't refused.

## What's checked at run time
- A ledger's rules are checked as it's loaded for a change. Once it's saved, the new version's rows are read back, compared and checked again before the commit.
- Each download checks that its rows came in order of position, that the table has as many merges as when it was published, and that it keeps the rules on inputs and duplicates. If not, it gets a 500 and no file. The checks on order and on the rules are proved to pass just when they should, and to come before every file.
- The database refuses to change or delete a published version or its merges. It also keeps versions numbered from 1 with no gaps, checks each new one's counts against its merges, and has a version for a proposal just when that's approved. That version has to add and retract as many merges as the proposal does. A vocabulary's name, current or former, can't be dropped, or passed to another vocabulary. That holds whichever program asks, unless that one drops or disables the rules.

## What's only tested
The SQL, the other HTTP routes, renaming, the names in the history, roles and keys, keeping teams apart, the other quotas, and what happens when people act at once or the server fails partway.
- src/model.tests draws proposals, prunings, reviews, retractions, renames, repeats and restarts, and sends them through the routes and Postgres. It compares each reply with a plain model, and after each publication every download so far and the history.
- src/access.tests tries every route as another team, as each role and as someone who has left, and searches for requests that break one of the database's rules or get a 500. For a vocabulary's routes, it also tests that no status or body tells an outsider what exists, or tells a key about an open proposal.
- test/quotas.py reaches the quotas of merges and bytes on the built server, also with two proposals that only fit apart, makes room by retracting, and swaps merges in a full vocabulary. src/upgrade.tests starts on an older build's full vocabulary, its open proposal and its renames. Scenes race for the last team, vocabulary and open proposal, race prunings with other approvals, and race renames with each other, a new vocabulary, a first proposal and an approval.
- src/script_keys.tests draws keys, roles and departures in two teams, and checks whose each listed key is.
- src/turns.tests piles writes up behind a 90 s publication. They all have to succeed, and other teams have to be answered at once. With up to 24 such teams, reads still have to be. It also draws slow senders of every kind of write, who mustn't delay anyone else, and test/slow_uploads.py trickles large proposals into the built server.
- test/real_size.py takes 50,000 merges through the built server and prunes 1,000 of 32,000, test/many_versions.py checks that a merge costs no more after many versions, test/renaming.py that a rename touches no merges, and test/past_is_not_read.py that changes and recent downloads don't read merges that were retracted earlier. test/history_search.py and test/history_plans.py count what a search by version reads, with Postgres's statistics missing, stale and fresh. The gate doesn't run slow/largest.py, which fills vocabularies to their limits, slow/large_history.py, which times those searches among 4,800,000 other merges, slow/busy_teams.py, which times a download beside twelve teams' publications, slow/pruning.py, which times a pruning and makes the largest ones, slow/largest_rename.py, which times the renaming of a full vocabulary, or slow/long_past.py, which uses one after 600,000 retractions.
