# Shared Merge Table Ledger

This is an HTTP service for teams that train text tokenizers. A team uses it to propose, review and retract the rules of a tokenizer, and to publish them as numbered versions. A version never changes, so a training job that pins one always downloads the same file.

A *token* is a string of bytes, and every single byte is a token to begin with. A *merge* is a rule that joins two neighboring tokens into a new one. A *merge table* is an ordered list of merges, and a merge's place in it, counted from zero, is its *rank*. For example, `t`+`h` at rank 0 makes `th`, and `th`+`e` at rank 1 makes `the`. The second merge is a *dependent* of the first, since it can't stay without it. A *vocabulary* has a name, belongs to one team, and holds all the versions of one table.

## Publishing a first table
Start the server from this folder. This also starts a Postgres database for development.

    stet run

Then paste this into another terminal, which needs Python 3 and curl 7.82 or later. Tokens are written in hex, so `t` is `74` and `th` is `7468`.

```sh
S=http://127.0.0.1:8080
field() { python3 -c "import json, sys; print(json.load(sys.stdin)['$1'])"; }
ME=$(curl -s $S/accounts --json '{"name":"ann","password":"a long password"}' | field token)
ann() { curl -s -w '\n' -H "Authorization: Bearer $ME" "$@"; }

TEAM=$S/teams/$(ann $S/teams --json '{"name":"Lab"}' | field id)
ann $TEAM/vocabularies --json '{"name":"english"}'
V=$TEAM/vocabularies/english
ann $V/proposals --json '{"merges":[{"left":"74","right":"68"},{"left":"7468","right":"65"},{"left":"69","right":"6e"}]}'
ann $V/proposals/1/approve --json '{}'
ann $V/retractions --json '{"token":"7468","with_dependents":true}'

KEY=$(ann $TEAM/keys --json '{"label":"training","password":"a long password"}' | field key)
curl -s -H "Authorization: Bearer $KEY" $V/versions/1/merges.csv $V/versions/2/merges.csv
```

Ann signs up, makes a team and a vocabulary, and publishes `t`+`h`, `th`+`e` and `i`+`n` as version 1. She retracts `th` with its dependent, which makes version 2. Then she makes a key for a training job, which downloads both versions. It prints this:

```text
{"name":"english","latest_version":0}
{"number":1,"status":"open"}
{"number":1,"merge_count":3,"added":3,"retracted":0}
{"number":2,"merge_count":1,"added":0,"retracted":2}
rank,left,right,token
0,74,68,7468
1,7468,65,746865
2,69,6e,696e
rank,left,right,token
0,69,6e,696e
```

For real use, run `stet build`, and start tmp/main with `DATABASE_URL` set to a database on Postgres 14 or later. It makes its own tables. It listens on `HOST` and `PORT`, or else on 127.0.0.1:8080, and `HOSTS` lists the names that it answers to. Keep it on a private network, since anyone who can reach it can sign up, and nothing limits how much they send or store.

## Routes
T stands for `/teams/:team`, and V for `T/vocabularies/:name`. A member is a `reader`, a `researcher` or an `owner`, and each role may do what the earlier ones may. Fields in brackets are optional.

| Route | Who | What it takes and does |
|-|-|-|
| `POST /accounts`, `POST /login` | anyone | `name`, `password`. Returns a bearer `token`, which `POST /logout` ends |
| `POST /teams`, `GET /teams` | signed in | `name`. Makes a team that you own, or lists yours |
| `GET T/members` | reader | Lists the members and their roles |
| `PUT T/members/:name` | owner | `role`. Adds the account, or changes its role |
| `DELETE T/members/:name` | owner, or that member | Takes the member out of the team |
| `POST T/keys` | owner | `label`, your `password`. Returns a script's `key`, only this once |
| `GET T/keys` | owner | Each has its maker's account name in `made_by`, and `maker_in_team`, which is true if they're a member now, in any role |
| `DELETE T/keys/:id` | owner | Revokes the key |
| `POST T/vocabularies` | researcher | `name`, of up to 64 of `a-z 0-9 - _ .` |
| `GET T/vocabularies`, `GET V` | reader | Each has its `latest_version` |
| `POST V/rename` | owner | `name`, of the same form. Returns what `GET V` does, or 409 `name_taken` |
| `POST V/proposals` | researcher | `merges` to add, tokens to `retract`, or both, and [`with_dependents`, `note`] |
| `GET V/proposals`, `GET V/proposals/:number` | reader | Each has `merge_count`, `retract_count` and `based_on`, and a single one also has its `merges` and `retracts`. The list takes [`?status=`] `open`, `approved` or `rejected` |
| `POST V/proposals/:number/approve` | researcher | [`note`]. Publishes one version, in which its `retracts` are gone and its `merges` take the next ranks |
| `POST V/proposals/:number/reject` | researcher | [`note`] |
| `POST V/retractions` | researcher | `token`, [`with_dependents`, `note`, `if_latest`]. Publishes a version without the merge that makes that token. With `if_latest`, it's refused unless that's still the latest version |
| `GET V/versions`, `GET V/versions/:number` | reader or key | |
| `GET V/versions/:number/merges.csv` | reader or key | The columns are `rank,left,right,token` |
| `GET V/history` | reader | Each merge, with who added and who retracted it. `retraction_approved_by` is null unless a proposal retracted it. It takes [`?token=`, `?added_in=`, `?retracted_in=`] |

**After someone leaves a team, an owner should check `GET T/keys`.** A key works until it's revoked, so that running jobs go on. Whoever kept one can still download every version, so replace and revoke those whose `maker_in_team` is false.

A list has `items`, and a `next` to send as `?after=`. An error has a code in `error`, and a `message`. A direct retraction needs no review, and may get 409 `not_latest`, `no_such_merge` or `has_dependents`. To retry a proposal, a review, a retraction or a rename safely, send an `Idempotency-Key` header, and repeat it with the same path and body.

### Proposals
One proposal can retract many merges and add others. In `retract`, order doesn't matter and repeats count once. A proposal is checked against the latest version, and gets the first of these 409s that applies:
1. `no_such_merge` means that no merge makes a token in `retract`. Its `field` names the first such token.
2. `has_dependents` means that other merges depend on the named ones. It lists those `dependents`. Name them too, or send `with_dependents`.
3. `over_quota` means that what would be left and the new merges are too much for one version.
4. `unknown_input` or `duplicate_token` means that a new merge doesn't fit what would be left. Its `field` says which.

What a proposal retracts is then fixed. Its `retracts` shows each merge, with its rank in version `based_on` and whether it was `named`. If it retracts nothing, `based_on` is null.

An approval gets 409 `stale` if one of those merges has been retracted since, even if its token was made again, or while another merge depends on one. Otherwise checks 3 and 4 are made again. A proposal whose approval is refused stays open.

### Renaming
A renamed vocabulary is listed under its new name, but **every name that it has had goes on working, and stays taken,** even a mistyped one. So a job that uses a former name still gets the same versions, and its download is named after the path that it used. A vocabulary can go back to a former name. Giving that name to another in the team gets 409 `name_taken`, whose `message` has the holder's current name.

## Limits
- A token has up to 1,024 bytes, and a note up to 2,000 characters.
- A proposal has up to 16 MiB of JSON, which has to arrive within two minutes. Any other request has up to 64 KiB.
- A version has up to 300,000 merges and 8 MiB of tokens. Retracted merges don't count, and nothing limits how many merges or names a vocabulary has had.
- A vocabulary has up to 100 open proposals, and a team has up to 1,000 vocabularies. Someone who still owns 100 teams that they made can't make another.

A server works on one write at a time for each team, two for each person and eight in all, and queues the rest. Eight is half of its 16 database connections, which `SQL_POOL` sets. With six or more, there are always some for reads. One busy team never holds up another team's writes, but these waits remain:
- A team's other writes wait for its publication, and the largest takes about half a minute.
- While eight teams are publishing, everyone's writes wait for one of them to finish, even revoking a key. So do those of someone who has writes under way in two busy teams.
- A write that hasn't finished five minutes after it was sent gets a 5xx, and may be sent again.
- If some 500 writes are waiting, other requests can be held up.
- Reads aren't queued, so dozens of full downloads at once can delay other teams by seconds.
- A very long past slows an old version's download, a search of the history by token and, slightly, each publication.

## Upgrading
Start the new build on the same database, and it brings the tables up to date. Then stop any older builds. They can't damage the data, because the database refuses their mistakes and the request gets a 500, but they can mislead you:
- A build from before proposals could retract shows only a proposal's new merges, so don't review on one. It can't approve a proposal that retracts.
- A build from before renaming knows a vocabulary only by the first name that it has kept. It can't make a vocabulary under one of the later names.
- Some builds freed a name that was given up before any proposal. Those names stay free, and such a build can no longer rename a vocabulary that has no proposal.

## What's proved, and what's only tested
`stet prove` proves these for every input.

**Changing a table.** Every approval and retraction goes through this code.
- In each published version, every merge's inputs are single bytes or tokens of lower rank, and no two merges make the same token. A rank is a place in a list, so ranks have no gaps or repeats.
- No publication takes a version past 300,000 merges or 8 MiB of tokens, and a change that stays within both is never refused for room.
- A retraction, direct or proposed, is refused if no merge makes a token that you named, or if it has dependents that you didn't ask to retract. Otherwise it covers exactly the merges that you named and their dependents, in order and with their right ranks.
- A direct retraction makes one version, in which the other merges keep their order.
- An open proposal is refused at approval just when it's stale, or its table would break the rules or limits above. The table is then unchanged.
- Otherwise its approval makes one version. All of its `retracts` were there and go, the rest keep their order, and its new merges take the next ranks. No merge that stays depends on one that went, even if that token is made again.

**The rows that a publication saves.** They add exactly one version, and make up its table. Every earlier version stays as it was. No merge is dropped from the history or rewritten, and each that's added or retracted is marked with the new version's number.

**A download.** Given the rows that the database returns, the file is right to the byte, and no file is sent for a table that breaks the rules on inputs and duplicates.

**Everything else is only tested,** by `stet test --scripts`. That includes the SQL that finds and saves those rows, that the routes pass on what you sent, that a proposal is saved, shown and approved with the same contents, and what a refusal says. It also includes roles and keys, keeping teams apart, renaming, the names in the history, the other limits, speed, and what happens when people act at once or the server fails partway.

Since a proof can't see the SQL, some rules are also checked as the server runs. Each new version is read back and compared before it's committed, and a damaged table gets a 500 in place of a download. The database itself refuses to change a published version, or to drop or pass on a vocabulary's name, unless someone turns its rules off.
