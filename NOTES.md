# Notes

## What must always hold
1. The ranks in a version run from zero upward, with no gaps or repeats.
2. Each merge's inputs are base bytes, or tokens that merges of lower rank make.
3. No two merges in a version make the same token.
4. A version that I've pinned never changes. Every approved proposal and every retraction makes a new one.
5. A retraction, direct or proposed, takes out only the merges that I named and, if I asked for it, those that depend on them. The rest keep their order.
6. The history keeps every merge, retracted or not, and says who added and who retracted it.
7. Nobody outside my team sees or changes its vocabularies. A script's key only fetches published versions, and can't tell whether there's a proposal that isn't published.
8. No version has more than 300,000 merges or 8 MiB of tokens, and merges that stay within both are never refused for room.
9. An approval takes out exactly the merges that the proposal showed its reviewer and adds exactly its new ones, in one version, or else changes nothing.
10. A name that has led to a vocabulary goes on leading to it, on every route. A rename changes only what that one vocabulary is called, and none of its versions, proposals or history. A refused one changes nothing.
11. Nobody's slow upload delays anyone else, and other teams' publications don't stall my downloads.
12. Listing a version's part of the history never takes much longer than listing all of it.

## Other rules
- A team always has an owner, so its last one can't leave or step down before handing it on.
- An owner adds people by their exact account name, without asking them.
- Nothing deletes an account, a team, a vocabulary or a version.
- A token is known by its bytes, so `ab`+`c` and `a`+`bc` make the same token.
- A proposal is judged once all of it has arrived. If its sender has been removed, made a reader or logged out by then, it gets 404, 403 or 401, and isn't saved.
- One may approve one's own proposal. A rejected proposal makes no version, and is kept.
- A proposal can't build on another that's still open.
- A retracted token may be proposed again, even by the proposal that retracts it, and then takes a new rank at the end. The old merge's dependents still count as dependents.
- A merge that a proposal took out was retracted by its proposer, and the history also names the approver.
- Retracting the last merges publishes an empty version. There's no version 0.
