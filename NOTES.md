# Notes

## Open questions about the spec
None.

## What must always hold
1. The ranks in a version run from zero upward, with no gaps or repeats.
2. Each merge's inputs are base bytes, or tokens that merges of lower rank make.
3. No two merges in a version make the same token.
4. A version that I've pinned never changes. Every approved proposal and every retraction makes a new one.
5. A retraction takes out only the merge that I named and, if I asked for it, those that depend on it. The rest keep their order.
6. The history keeps every merge, retracted or not, and says who added and who retracted it.
7. Nobody outside my team sees or changes its vocabularies, and a script's key only fetches published versions.
8. No version has more than 300,000 merges or 8 MiB of tokens, and merges that stay within both are never refused for room.

## Other rules
- A team always has an owner, so its last one can't leave or step down.
- An owner adds people by their exact account name, without asking them. Anyone but the last owner may leave, and that one can hand the team on first.
- A vocabulary belongs to one team. Others get it by being added as members, or through one of the team's keys.
- Approving a proposal publishes it, and one may approve one's own. A rejected proposal makes no version, and is kept. A retraction needs no review.
- A token is known by its bytes, so `ab`+`c` and `a`+`bc` make the same token.
- A proposal is approved or refused as a whole. It has to fit the latest version, and have room there, both when it's made and when it's approved, so it can't build on another proposal that's still open. One that no longer fits stays open.
- A retracted token may be proposed again, and then takes a new rank at the end.
- Retracting the last merges publishes an empty version. There's no version 0.
- Nothing deletes an account, a team, a vocabulary or a version.
- A key belongs to its team. It works until an owner revokes it, even if whoever made it has left.
