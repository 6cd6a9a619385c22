# Notes

## Open questions about the spec
None.

## What must always hold
1. The ranks in a version run from zero upward, with no gaps or repeats.
2. Each merge's inputs are base bytes, or tokens that merges of lower rank make.
3. No two merges in a version make the same token.
4. A version that I've pinned never changes, even if its vocabulary is renamed. Every approved proposal and every retraction makes a new one.
5. A retraction, direct or proposed, takes out only the merges that I named and, if I asked for it, those that depend on them. The rest keep their order.
6. The history keeps every merge, retracted or not, and says who added and who retracted it.
7. Nobody outside my team sees or changes its vocabularies, and a script's key only fetches published versions.
8. No version has more than 300,000 merges or 8 MiB of tokens, and merges that stay within both are never refused for room.
9. An approval takes out exactly the merges that the proposal showed its reviewer and adds exactly its new ones, in one version, or else changes nothing.
10. Under its new name, a vocabulary has all the versions, proposals and history that it had before.
11. A rename changes no other vocabulary, and a refused one changes nothing.
12. Nobody's slow upload delays anyone else, and other teams' publications don't stall my downloads.
13. Listing a version's part of the history never takes much longer than listing all of it.
14. A name that has led to a vocabulary goes on leading to it, on every route.

## Other rules
- A team always has an owner, so its last one can't leave or step down.
- An owner adds people by their exact account name, without asking them. Anyone but the last owner may leave, and that one can hand the team on first.
- A vocabulary belongs to one team. Others get it by being added as members, or through one of the team's keys.
- Only an owner renames a vocabulary. That publishes no version, and changes no proposal or number.
- A vocabulary keeps every name that it has had since it was made, even a mistyped one. It may go back to any, and no other vocabulary in the team can take one. Names that an older build freed stay free.
- A key can't tell whether a vocabulary has a proposal, under any of its names.
- A proposal is judged once all of it has arrived. If its sender has been removed by then, it gets 404 and isn't saved.
- One busy team never holds up another team's writes, though several can.
- Approving a proposal publishes it, and one may approve one's own. A rejected proposal makes no version, and is kept. A direct retraction needs no review.
- A token is known by its bytes, so `ab`+`c` and `a`+`bc` make the same token.
- A proposal is approved or refused as a whole. Its new merges have to fit what it would leave of the latest version, and have room there, both when it's made and when it's approved, so it can't build on another proposal that's still open. One that no longer fits stays open.
- What a proposal retracts is fixed when it's made. It's stale if one of those merges has been retracted since, even if its token was made again, or while any other merge depends on one of them.
- A retracted token may be proposed again, even by the proposal that retracts it, and then takes a new rank at the end. The old merge's dependents still count as dependents.
- A merge that a proposal took out was retracted by its proposer, and the history also names the approver.
- Retracting the last merges publishes an empty version. There's no version 0.
- Nothing deletes an account, a team, a vocabulary or a version.
- A key belongs to its team. It works until an owner revokes it, even if whoever made it has left.
