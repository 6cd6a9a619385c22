// Which merges a proposal retracts, and whether it still may once other versions are published.
import json { Json }
import ./ledger { Entry, Ledger, is_in_force, table_at }
import ./merges {
  Merge, bytes_made_by, bytes_of, dependents_of, depends_on, is_among, is_built_from_any,
  is_dependent, is_sound, makes, tokens_built_from,
}
import ./tokens { Token }

// A merge that a proposal retracts, with its rank in the version that the proposal is based on.
pub data Pruned { rank: Size, merge: Merge, is_named: Bool }
pub Pruned is Json

// Returns the merges that make the named tokens and all that depend on them, in order of rank, or
// fails with the ledger's Refusal.
pub fn plan(ledger: Ledger, named: [Token], with_dependents: Bool) -> List<Pruned> {
  spec table = ledger.current()
  claim succeeds
    == ((every token in named { makes(table, token.bytes) })
      and (with_dependents or every merge in table { not is_dependent(table, merge, named) }))
  claim if succeeds {
    result.map(each => each.merge)
      == table.filter(merge => is_built_from_any(table, bytes_made_by(merge), named))
  }

  claim if succeeds {
    every each in result {
      table.get(each.rank) == some(each.merge)
        and each.is_named == is_among(bytes_made_by(each.merge), named)
    }
  }

  // Nobody loses a merge that they didn't name unless they asked to.
  claim if succeeds and not with_dependents {
    every each in result { each.is_named }
  }

  if named.is_empty() { return [] }
  if ledger.refusal_to_retract(named, with_dependents) is some(refusal) { fail refusal }

  current = table_at(ledger.entries, ledger.latest)
  (wanted, lost) = (bytes_of(named), tokens_built_from(current, named))
  var pruned = List<Pruned>()
  for rank, merge in current {
    token = merge.token()
    if lost.has(token.bytes) {
      pruned.push(Pruned { rank, merge, is_named: wanted.has(token.bytes) })
    }
  }

  pruned
}

// A merge that was retracted and made again has a new entry, which wasn't in the earlier version.
spec fn has_stayed(ledger: Ledger, merge: Merge, since: Int?) -> Bool {
  since is some(version) and any entry in ledger.entries {
    entry.merge == merge and is_in_force(entry, version) and is_in_force(entry, ledger.latest)
  }
}

// Whether a merge that isn't to be retracted depends on one that is.
spec fn strands_a_merge(table: [Merge], retracted: [Merge]) -> Bool {
  any merge in table {
    not retracted.has(merge)
      and any gone in retracted { depends_on(table, merge, bytes_made_by(gone)) }
  }
}

pub spec fn has_gone_stale(ledger: Ledger, based_on: Int?, retracted: [Merge]) -> Bool {
  (any merge in retracted { not has_stayed(ledger, merge, based_on) })
    or strands_a_merge(ledger.current(), retracted)
}

// A proposal that retracts nothing is based on no version.
pub fn is_stale(ledger: Ledger, based_on: Int?, retracted: [Merge]) -> Bool {
  claim result == has_gone_stale(ledger, based_on, retracted)

  version = based_on else return not retracted.is_empty()
  if not have_all_stayed(ledger, retracted, version) { return true }
  would_strand(table_at(ledger.entries, ledger.latest), retracted)
}

fn have_all_stayed(ledger: Ledger, retracted: [Merge], since: Int) -> Bool {
  claim result == every merge in retracted { has_stayed(ledger, merge, since) }
  claim if result {
    every merge in retracted { ledger.current().has(merge) }
  }

  var missing = Set.of(retracted)
  for at, entry in ledger.entries {
    invariant every merge: Merge {
      missing.has(merge)
        == (retracted.has(merge) and not any seen in ledger.entries[..at] {
          seen.merge == merge and is_in_force(seen, since) and is_in_force(seen, ledger.latest)
        })
    }

    if entry.is_in(since) and entry.is_in(ledger.latest) { _ = missing.swap_remove(entry.merge) }
  }

  missing.is_empty()
}

fn would_strand(table: [Merge], retracted: [Merge]) -> Bool {
  proved require is_sound(table), every merge in retracted { table.has(merge) }
  claim result == strands_a_merge(table, retracted)

  tokens = retracted.map(merge => merge.token())

  // No two merges make the same token, so to name their tokens is to name just those merges.
  proof merges.no_token_is_made_twice(table)
  prove every merge in table {
    is_among(bytes_made_by(merge), tokens) == retracted.has(merge)
  }

  not dependents_of(table, tokens).is_empty()
}
