// What a proposal has to meet when it's made, and what approving it does to the ledger.
import error
import ./ledger { Ledger, is_in_force, table_at }
import ./merges { Fault, Merge, all_but, bytes_made_by, depends_on, is_among, is_sound, lost_with }
import ./quotas { is_within_quotas }

// Fails unless a new proposal could be published now. `carry_out` judges it again, since other
// versions may be published before it's approved.
pub fn require_fit(ledger: Ledger, retracted: [Merge], added: [Merge]) {
  spec wanted = all_but(ledger.current(), retracted) + added
  claim succeeds == (is_within_quotas(wanted) and is_sound(wanted))

  quotas.require_room(ledger, retracted, added)
  if ledger.fault_with(retracted, added) is some(fault) {
    fail error_for(fault, ledger.merge_count() - retracted.size, added)
  }
}

// Makes an approved proposal's version.
pub fn carry_out(edit ledger: Ledger, based_on: Int?, retracted: [Merge], added: [Merge]) {
  spec was = (old ledger).current()
  spec wanted = all_but(was, retracted) + added
  claim succeeds
    == (not has_gone_stale(old ledger, based_on, retracted)
      and is_within_quotas(wanted)
      and is_sound(wanted))
  claim if succeeds {
    ledger.latest == (old ledger).latest + 1 and ledger.current() == wanted
  }

  claim if fails { identical(ledger, old ledger) }

  // Each merge that the reviewer saw was there to take out, and none that stays needs the new ones.
  // So remaking a token never changes what an older merge is built from.
  claim if succeeds {
    (every merge in retracted { was.has(merge) }) and is_sound(all_but(was, retracted))
  }

  if is_stale(ledger, based_on, retracted) {
    fail error.conflict(
      "a merge that it retracts has since been retracted or built on",
      code: "stale",
    )
  }

  quotas.require_room(ledger, retracted, added)
  ledger.replace(retracted, added) catch Fault(fault) {
    fail error_for(fault, ledger.merge_count() - retracted.size, added)
  }
}

// The error's field says which of the proposal's merges is at fault.
fn error_for(fault: Fault, first_new_rank: Int, added: [Merge]) -> error.Error {
  at = fault.rank - first_new_rank
  match fault.problem {
    :duplicate_token => error.with_field(
      error.conflict("makes a token that a lower rank makes", code: "duplicate_token"),
      "merges[{at}]",
    )
    :unknown_input => error.with_field(
      error.conflict("isn't a base byte, and no lower rank makes it", code: "unknown_input"),
      "merges[{at}].{if added[at].left == fault.token { "left" } else { "right" }}",
    )
  }
}

// ## Going stale

// A merge that was retracted and made again has a new entry, which wasn't in the earlier version.
spec fn has_stayed(ledger: Ledger, merge: Merge, since: Int?) -> Bool {
  since is some(version) and any entry in ledger.entries {
    entry.merge == merge and is_in_force(entry, version) and is_in_force(entry, ledger.latest)
  }
}

// Whether a merge that isn't to be retracted depends on one that is.
spec fn strands_a_merge(table: [Merge], retracted: [Merge]) -> Bool {
  any merge in table {
    not retracted.has(merge)
      and any gone in retracted { depends_on(table, merge, bytes_made_by(gone)) }
  }
}

pub spec fn has_gone_stale(ledger: Ledger, based_on: Int?, retracted: [Merge]) -> Bool {
  (any merge in retracted { not has_stayed(ledger, merge, based_on) })
    or strands_a_merge(ledger.current(), retracted)
}

// A proposal that retracts nothing is based on no version.
pub fn is_stale(ledger: Ledger, based_on: Int?, retracted: [Merge]) -> Bool {
  claim result == has_gone_stale(ledger, based_on, retracted)

  version = based_on else return not retracted.is_empty()
  if not have_all_stayed(ledger, retracted, version) { return true }
  would_strand(table_at(ledger.entries, ledger.latest), retracted)
}

fn have_all_stayed(ledger: Ledger, retracted: [Merge], since: Int) -> Bool {
  claim result == every merge in retracted { has_stayed(ledger, merge, since) }
  claim if result {
    every merge in retracted { ledger.current().has(merge) }
  }

  var missing = Set.of(retracted)
  for at, entry in ledger.entries {
    invariant every merge: Merge {
      missing.has(merge)
        == (retracted.has(merge) and not any seen in ledger.entries[..at] {
          seen.merge == merge and is_in_force(seen, since) and is_in_force(seen, ledger.latest)
        })
    }

    if entry.is_in(since) and entry.is_in(ledger.latest) { _ = missing.swap_remove(entry.merge) }
  }

  missing.is_empty()
}

fn would_strand(table: [Merge], retracted: [Merge]) -> Bool {
  proved require is_sound(table), every merge in retracted { table.has(merge) }
  claim result == strands_a_merge(table, retracted)

  tokens = retracted.map(merge => merge.token())

  // No two merges make the same token, so to name their tokens is to name just those merges.
  proof merges.no_token_is_made_twice(table)
  prove every merge in table {
    is_among(bytes_made_by(merge), tokens) == retracted.has(merge)
  }

  lost_with(table, tokens).any(each => not each.is_named)
}
