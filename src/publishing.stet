// Keeps each vocabulary's ledger in the database. `publish` is the only way to change one.
// src/bookkeeping.stet works out which rows to save.
import error
import sql { Row }
import server/db { Tx }
import ./access { InTeam, Researcher }
import ./bookkeeping { Placed, Published, Stored, Writes, damaged, entries_in, is_in_order }
import ./ledger { Entry, Ledger }
import ./vocabularies { VocabularyId }

// ## Reading

// Each half has an index, which leaves out the merges that were retracted before this version.
fn select_rows<least>(
  edit tx: Tx,
  member: InTeam<least>,
  id: VocabularyId,
  version: Int,
) -> List<Placed> {
  added = access.merges(member).where("vocabulary = {id} and added_in <= {version}")
  tx.all<Placed>("""
    select * from {added} where retracted_in is null
    union all select * from {added} where retracted_in > {version}
    order by position
    """)
}

// Returns the entries that were in force in a version, in order.
pub fn entries<least>(
  edit tx: Tx,
  member: InTeam<least>,
  id: VocabularyId,
  version: Int,
) -> List<Entry> {
  claim if succeeds {
    any select_rows<least>(_, _, selected, selected_version) returned rows {
      selected == id
        and selected_version == version
        and is_in_order(rows)
        and result == rows.map(row => row.entry)
    }
  }

  entries_in(select_rows(edit tx, member, id, version)) else fail damaged()
}

fn select_stored(edit tx: Tx, researcher: Researcher, id: VocabularyId) -> Stored {
  latest = vocabularies.latest_version(edit tx, researcher, id)
  next_position = tx.one<Int>("""
    select position + 1 from {access.merges(researcher)} where vocabulary = {id}
    order by position desc limit 1
    """)
    else 0
  Stored { latest, rows: select_rows(edit tx, researcher, id, latest), next_position }
}

// Returns the ledger of a vocabulary's latest version, which stays current while the researcher's
// change has the team locked.
pub fn load(edit tx: Tx, researcher: Researcher, id: VocabularyId) -> Ledger {
  select_stored(edit tx, researcher, id).ledger() else fail damaged()
}

// ## Publishing

// Who is answerable for a version. One that comes from a proposal has its number and its approver.
pub data Credit is Row {
  author: Text,
  note: Text,
  proposal: Int? = none,
  approved_by: Text? = none,
}

data MergeRow is Row { vocabulary: VocabularyId, placed: Placed }
data VersionRow is Row { vocabulary: VocabularyId, published: Published, credit: Credit }

// Saves the one new version that `change` makes, while the researcher has the team locked. It saves
// nothing if `change` fails.
pub fn publish<E>(
  edit tx: Tx,
  researcher: Researcher,
  id: VocabularyId,
  credit: Credit,
  change: pure fn(edit Ledger) fails E | error.Error,
) -> Published {
  var stored = select_stored(edit tx, researcher, id)
  writes = stored.publish(change)
  save(edit tx, researcher, id, credit, writes)

  // The proofs can't see the SQL, so this tests what it did.
  saved = select_stored(edit tx, researcher, id)
  if saved != stored or saved.ledger() is none { fail damaged() }
  writes.published
}

fn save(edit tx: Tx, researcher: Researcher, id: VocabularyId, credit: Credit, writes: Writes) {
  (published, merges) = (writes.published, access.writable_merges(researcher))
  _ = tx.insert_all(merges, writes.added.map(placed => MergeRow { vocabulary: id, placed }))

  // These rows are all there already. A conflict is always found by the primary key, where an
  // `update` might be planned to read the whole past for each of them.
  _ = tx.insert_all(
    merges,
    writes.retracted.map(placed => MergeRow { vocabulary: id, placed }),
    on_conflict: "(team, vocabulary, position) do update set retracted_in = {published.number}",
  )

  tx.insert(access.writable_versions(researcher), VersionRow { vocabulary: id, published, credit })
  vocabularies.set_latest_version(edit tx, researcher, id, published.number)
}
