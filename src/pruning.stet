// Whether a proposal may still retract its merges, once other versions are published.
import ./ledger { Ledger, is_in_force, table_at }
import ./merges { Merge, bytes_made_by, depends_on, is_among, is_sound, lost_with }

// A merge that was retracted and made again has a new entry, which wasn't in the earlier version.
spec fn has_stayed(ledger: Ledger, merge: Merge, since: Int?) -> Bool {
  since is some(version) and any entry in ledger.entries {
    entry.merge == merge and is_in_force(entry, version) and is_in_force(entry, ledger.latest)
  }
}

// Whether a merge that isn't to be retracted depends on one that is.
spec fn strands_a_merge(table: [Merge], retracted: [Merge]) -> Bool {
  any merge in table {
    not retracted.has(merge)
      and any gone in retracted { depends_on(table, merge, bytes_made_by(gone)) }
  }
}

pub spec fn has_gone_stale(ledger: Ledger, based_on: Int?, retracted: [Merge]) -> Bool {
  (any merge in retracted { not has_stayed(ledger, merge, based_on) })
    or strands_a_merge(ledger.current(), retracted)
}

// A proposal that retracts nothing is based on no version.
pub fn is_stale(ledger: Ledger, based_on: Int?, retracted: [Merge]) -> Bool {
  claim result == has_gone_stale(ledger, based_on, retracted)

  version = based_on else return not retracted.is_empty()
  if not have_all_stayed(ledger, retracted, version) { return true }
  would_strand(table_at(ledger.entries, ledger.latest), retracted)
}

fn have_all_stayed(ledger: Ledger, retracted: [Merge], since: Int) -> Bool {
  claim result == every merge in retracted { has_stayed(ledger, merge, since) }
  claim if result {
    every merge in retracted { ledger.current().has(merge) }
  }

  var missing = Set.of(retracted)
  for at, entry in ledger.entries {
    invariant every merge: Merge {
      missing.has(merge)
        == (retracted.has(merge) and not any seen in ledger.entries[..at] {
          seen.merge == merge and is_in_force(seen, since) and is_in_force(seen, ledger.latest)
        })
    }

    if entry.is_in(since) and entry.is_in(ledger.latest) { _ = missing.swap_remove(entry.merge) }
  }

  missing.is_empty()
}

fn would_strand(table: [Merge], retracted: [Merge]) -> Bool {
  proved require is_sound(table), every merge in retracted { table.has(merge) }
  claim result == strands_a_merge(table, retracted)

  tokens = retracted.map(merge => merge.token())

  // No two merges make the same token, so to name their tokens is to name just those merges.
  proof merges.no_token_is_made_twice(table)
  prove every merge in table {
    is_among(bytes_made_by(merge), tokens) == retracted.has(merge)
  }

  lost_with(table, tokens).any(each => not each.is_named)
}
