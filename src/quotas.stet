// How large a version may be. Retracted merges don't count.
import error
import ./ledger { Ledger }
import ./merges { Merge, all_but, bytes_made_by }

const max_merges = 300_000
const max_token_bytes = 8 << 20

// The limits are written out again, so that a slip in a constant fails the proof.
pub spec fn is_within_quotas(table: [Merge]) -> Bool {
  table.size <= 300_000 and table.sum(merge => bytes_made_by(merge).size) <= 8 << 20
}

pub fn require_room(ledger: Ledger, retracted: [Merge], added: [Merge]) {
  claim succeeds == is_within_quotas(all_but(ledger.current(), retracted) + added)

  table = ledger.table_after(retracted, added)
  if table.size > max_merges or table.sum(merge => merge.token().bytes.size) > max_token_bytes {
    fail error.conflict("the vocabulary has no room for those merges", code: "over_quota")
  }
}
