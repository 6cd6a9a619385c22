// Keeps each vocabulary's ledger in the database. `publish` is the only way to change one.
import error
import json { Json }
import sql { Row }
import server/db { Tx }
import server/db_group
import ./access { InTeam, Researcher }
import ./ledger { Entry, Ledger, table_at, table_of }
import ./merges { Merge, bytes_made_by, is_sound }
import ./vocabularies

// ## The rows of a ledger

data Head is Row { latest_version: Int = 0 }

// An entry's key is its position in the ledger, which never changes. Ranks aren't stored, so a
// retraction only writes the rows that it takes out.
data Stored { head: Head = Head {}, entries: Map<Int, Entry> = Map() }

fn Stored.tables(edit self, edit tables: db_group.Tables) {
  tables.required_row("vocabulary (team, name)", edit @head)
  tables.rows("merge (team, vocabulary, position)", edit @entries)
}

spec fn holds(stored: Stored, ledger: Ledger) -> Bool {
  stored.head.latest_version == ledger.latest
    and stored.entries.size == ledger.entries.size
    and every position, entry in ledger.entries { stored.entries.get(position) == some(entry) }
}

fn Stored.of(ledger: Ledger) -> Stored {
  claim holds(result, ledger)

  var entries = Map<Int, Entry>()
  for position, entry in ledger.entries { entries[position] = entry }
  Stored { head: Head { latest_version: ledger.latest }, entries }
}

// Returns none if a position is missing, or the rows break a ledger's rules.
fn Stored.ledger(self) -> Ledger? {
  claim if result is some(ledger) { holds(self, ledger) }

  // Whatever ledger was saved is loaded again.
  claim every ledger: Ledger {
    if holds(self, ledger) { result == some(ledger) }
  }

  var entries = List<Entry>()
  for position in 0..@entries.size { entries.push(try @entries.get(position)) }
  Ledger.of(@head.latest_version, entries)
}

fn Stored.is_valid(self) -> Bool { @ledger() is not none }

fn damaged() -> error.Error { error.other("a vocabulary's stored merges break its rules") }

// ## Reading

data Placed is Row { position: Int, entry: Entry }

spec fn is_in_order(rows: [Placed]) -> Bool {
  every at in 1..rows.size { rows[at - 1].position < rows[at].position }
}

fn select_rows<least>(edit tx: Tx, member: InTeam<least>, name: Str) -> List<Placed> {
  tx.all<Placed>(
    "select * from {access.merges(member)} where vocabulary = {name} order by position"
  )
}

// Ranks come from the order of the rows. A proof can't see a statement's `order by`, so this tests
// it.
fn entries_in(take rows: List<Placed>) -> List<Entry>? {
  claim (result is not none) == is_in_order(old rows)
  claim if result is some(entries) { entries == (old rows).map(row => row.entry) }

  for at in 1..rows.size {
    if rows[at - 1].position >= rows[at].position { return none }
  }

  var entries = List<Entry>()
  for row in take rows { entries.push(take row.entry) }
  entries
}

// Returns a vocabulary's entries in order, including the retracted ones.
pub fn entries<least>(edit tx: Tx, member: InTeam<least>, name: Str) -> List<Entry> {
  claim if succeeds {
    any select_rows<least>(_, _, selected) returned rows {
      selected == name and is_in_order(rows) and result == rows.map(row => row.entry)
    }
  }

  entries_in(select_rows(edit tx, member, name)) else fail damaged()
}

// Returns a vocabulary's ledger, which stays current while the researcher's change has the team
// locked.
pub fn load(edit tx: Tx, researcher: Researcher, name: Str) -> Ledger {
  latest = vocabularies.find(edit tx, researcher, name).latest_version
  Ledger.of(latest, entries(edit tx, researcher, name)) else fail damaged()
}

// ## Quotas
// They apply to one version, so retracted merges don't count.

const max_merges = 300_000
const max_token_bytes = 8 << 20

spec fn is_within_quotas(table: [Merge]) -> Bool {
  table.size <= 300_000 and table.sum(merge => bytes_made_by(merge).size) <= 8 << 20
}

pub fn require_room(ledger: Ledger, added: [Merge]) {
  claim succeeds == is_within_quotas(ledger.current() + added)

  var table = table_at(ledger.entries, ledger.latest)
  table.extend(added)
  if table.size > max_merges or table.sum(merge => merge.token().bytes.size) > max_token_bytes {
    fail error.conflict("the vocabulary has no room for those merges", code: "over_quota")
  }
}

// ## Publishing

// Who is answerable for a version. One that comes from a proposal has its number and its approver.
pub data Credit is Row {
  author: Text,
  note: Text,
  proposal: Int? = none,
  approved_by: Text? = none,
}

pub data Published is Json, Row { number: Int, merge_count: Int, added: Int, retracted: Int }

data VersionRow is Row { vocabulary: Text, published: Published, credit: Credit }

spec fn keeps_versions(before: Ledger, after: Ledger) -> Bool {
  every version: Int {
    if version <= before.latest {
      table_of(after.entries, version) == table_of(before.entries, version)
    }
  }
}

// The history takes its names from the versions that an entry names. So earlier entries stay, and
// whatever is added or retracted names the new version.
spec fn keeps_history(before: Ledger, after: Ledger) -> Bool {
  after.entries.size >= before.entries.size and every at, entry in after.entries {
    match before.entries.get(at) {
      some(was) => entry == was
        or (was.retracted_in is none and entry == Entry { ..was, retracted_in: after.latest })
      none => entry.added_in == after.latest and entry.retracted_in is none
    }
  }
}

// These claims are proved for each `change` that the program passes.
fn keep_rules<E>(edit ledger: Ledger, change: pure fn(edit Ledger) fails E | error.Error) {
  claim if succeeds {
    ledger.latest == (old ledger).latest + 1 and is_sound(ledger.current())
  }

  claim keeps_versions(old ledger, ledger)
  claim if succeeds { keeps_history(old ledger, ledger) }
  claim if succeeds and is_within_quotas((old ledger).current()) {
    is_within_quotas(ledger.current())
  }

  change(edit ledger)
}

// Changes the rows that are to be saved, and describes their new version.
fn Stored.publish<E>(edit self, change: pure fn(edit Ledger) fails E | error.Error) -> Published {
  claim if succeeds {
    (old self).ledger() is some(before)
      and @ledger() is some(after)
      and after.latest == before.latest + 1
      and keeps_versions(before, after)
      and keeps_history(before, after)
      and result.number == after.latest
      and result.merge_count == after.current().size
  }

  var ledger = @ledger() else fail damaged()
  keep_rules(edit ledger, change)
  self = Stored.of(ledger)
  describe_latest(ledger)
}

// Locks the vocabulary, and saves the one new version that `change` makes. It fails with 404 if the
// team has no such vocabulary, and saves nothing if `change` fails.
pub fn publish<E>(
  edit tx: Tx,
  researcher: Researcher,
  name: Str,
  credit: Credit,
  change: pure fn(edit Ledger) fails E | error.Error,
) -> Published {
  key = access.ledger_key(researcher, name)
  (published, _) = db_group.update(
    edit tx,
    key,
    Stored {},
    Stored.tables,
    Stored.is_valid,
    stored => stored.publish(change),
  )

  tx.insert(access.writable_versions(researcher), VersionRow {
    vocabulary: name,
    published,
    credit,
  })

  published
}

fn describe_latest(ledger: Ledger) -> Published {
  Published {
    number: ledger.latest,
    merge_count: ledger.merge_count(),
    added: ledger.entries.count(entry => entry.added_in == ledger.latest),
    retracted: ledger.entries.count(entry => entry.retracted_in == ledger.latest),
  }
}
