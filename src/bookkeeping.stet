// Turns a vocabulary's rows into a ledger, and a change to that ledger into the rows to save. The
// SQL that loads and saves them is in src/publishing.stet.
part proofs/bookkeeping

import error
import json { Json }
import sql { Row }
import ./ledger { Entry, Ledger, is_in_force, table_of }
import ./merges { Merge, is_sound }
import ./quotas { is_within_quotas }

// A row's position counts all the merges that came before it, so it never changes. Ranks aren't
// stored, so a retraction only writes the rows that it takes out.
pub data Placed is Row { position: Int, entry: Entry }

// What a publication loads. A past may be of any length, so this has only the latest version's
// rows.
pub data Stored { latest: Int, rows: List<Placed>, next_position: Int }

// What a publication saves. The new version retracts one list of rows, and adds the other.
pub data Writes { published: Published, retracted: List<Placed>, added: List<Placed> }

pub data Published is Json, Row { number: Int, merge_count: Int, added: Int, retracted: Int }

// ## The rules

spec fn entries_of(rows: [Placed]) -> [Entry] { rows.map(row => row.entry) }

spec fn rows_of(all: [Placed], version: Int) -> [Placed] {
  all.filter(row => is_in_force(row.entry, version))
}

// Whether `stored` is what's loaded of a vocabulary that has all these rows.
spec fn is_loaded_from(stored: Stored, all: [Placed]) -> Bool {
  stored.rows == rows_of(all, stored.latest)
    and stored.next_position == all.size
    and every at, row in all {
      row.position == at and row.entry.is_settled_by(stored.latest)
    }
}

spec fn row_after(row: Placed, writes: Writes) -> Placed {
  if writes.retracted.any(each => each.position == row.position) {
    Placed { ..row, entry: Entry { ..row.entry, retracted_in: writes.published.number } }
  } else {
    row
  }
}

// All of a vocabulary's rows, once the writes are saved.
spec fn rows_after(all: [Placed], writes: Writes) -> [Placed] {
  all.map(row => row_after(row, writes)) + writes.added
}

spec fn latest_table(stored: Stored) -> [Merge] { table_of(entries_of(stored.rows), stored.latest) }

pub spec fn is_in_order(rows: [Placed]) -> Bool {
  every at in 1..rows.size { rows[at - 1].position < rows[at].position }
}

// Apart from the order, these are a Ledger's own rules. So whatever ledger was saved is loaded
// again.
spec fn is_a_ledger(stored: Stored) -> Bool {
  is_in_order(stored.rows)
    and is_sound(latest_table(stored))
    and every entry in entries_of(stored.rows) { entry.is_settled_by(stored.latest) }
}

spec fn keeps_versions(before: [Entry], after: [Entry], latest_before: Int) -> Bool {
  every version: Int {
    if version <= latest_before { table_of(after, version) == table_of(before, version) }
  }
}

// The history takes its names from the versions that an entry names. So earlier entries stay, and
// whatever is added or retracted names the new version.
spec fn keeps_history(before: [Entry], after: [Entry], new_version: Int) -> Bool {
  after.size >= before.size and every at, entry in after {
    match before.get(at) {
      some(was) => entry == was
        or (was.retracted_in is none and entry == Entry { ..was, retracted_in: new_version })
      none => entry.added_in == new_version and entry.retracted_in is none
    }
  }
}

// ## Loading

pub fn damaged() -> error.Error { error.other("a vocabulary's stored merges break its rules") }

// Ranks come from the order of the rows. A proof can't see a statement's `order by`, so this tests
// it.
pub fn entries_in(take rows: List<Placed>) -> List<Entry>? {
  claim (result is not none) == is_in_order(old rows)
  claim if result is some(entries) { entries == (old rows).map(row => row.entry) }

  for at in 1..rows.size {
    if rows[at - 1].position >= rows[at].position { return none }
  }

  var entries = List<Entry>()
  for row in take rows { entries.push(take row.entry) }
  entries
}

pub fn Stored.ledger(self) -> Ledger? {
  claim (result is not none) == is_a_ledger(self)
  claim if result is some(ledger) {
    ledger.latest == @latest and ledger.entries == entries_of(@rows)
  }

  Ledger.of(@latest, try entries_in(@rows))
}

// ## Publishing

// Returns what has to be saved, and leaves what should be loaded after that.
pub fn Stored.publish<E>(edit self, change: pure fn(edit Ledger) fails E | error.Error) -> Writes {
  claim if succeeds {
    @latest == old @latest + 1 and result.published.number == @latest
  }

  claim if succeeds and is_within_quotas(latest_table(old self)) {
    is_within_quotas(latest_table(self))
  }

  // This is about all of the vocabulary's rows, and not just those that were loaded.
  claim every all: List<Placed> {
    if succeeds and is_loaded_from(old self, all) {
      saved = rows_after(all, result)
      keeps_versions(entries_of(all), entries_of(saved), old @latest)
        and keeps_history(entries_of(all), entries_of(saved), @latest)
        and is_loaded_from(self, saved)
        and is_a_ledger(self)
        and latest_table(self) == table_of(entries_of(saved), @latest)
        and result.published.merge_count == latest_table(self).size
    }
  }

  var ledger = @ledger() else fail damaged()
  keep_rules(edit ledger, change)
  writes = @advance(ledger)
  prove every all: List<Placed> {
    if is_loaded_from(old self, all) {
      saved = rows_after(all, writes)
      keeps_versions(entries_of(all), entries_of(saved), old @latest)
        and table_of(entries_of(saved), @latest) == ledger.current()
        and is_a_ledger(self)
    }
  } by {
    if is_loaded_from(old self, all) {
      history_keeps_versions(entries_of(all), entries_of(rows_after(all, writes)), old @latest)
      own_rows_suffice(rows_after(all, writes), @latest)
      loaded_rows(rows_after(all, writes), @latest)
    }
  }

  writes
}

// Moves on to the next version, which `changed` has. It's this one's ledger after a publication.
fn Stored.advance(edit self, changed: Ledger) -> Writes {
  proved require changed.latest == @latest + 1
  proved require keeps_history(entries_of(@rows), changed.entries, changed.latest)
  claim @latest == changed.latest and latest_table(self) == changed.current()
  claim result.published.number == @latest
    and result.published.merge_count == changed.current().size
  claim every all: List<Placed> {
    if is_loaded_from(old self, all) {
      is_loaded_from(self, rows_after(all, result))
        and keeps_history(entries_of(all), entries_of(rows_after(all, result)), @latest)
    }
  }

  rows = List.filled_by(changed.entries.size, at => {
    Placed { position: @position_of(at), entry: changed.entries[at] }
  })

  writes = Writes {
    published: describe_latest(changed),
    retracted: rows.filter(row => row.entry.retracted_in == changed.latest),
    added: rows[@rows.size..],
  }

  proof own_rows_suffice(rows, changed.latest)
  prove entries_of(rows) == changed.entries
  prove every all: List<Placed> {
    if is_loaded_from(self, all) {
      saved = rows_after(all, writes)
      keeps_history(entries_of(all), entries_of(saved), changed.latest)
        and rows_of(saved, changed.latest) == rows_of(rows, changed.latest)
        and every at, row in saved {
          row.position == at and row.entry.is_settled_by(changed.latest)
        }
    }
  } by {
    if is_loaded_from(self, all) { saving(all, self, rows, writes) }
  }

  self = Stored {
    latest: changed.latest,
    rows: rows.filter(row => row.entry.is_in(changed.latest)),
    next_position: @next_position + writes.added.size,
  }

  writes
}

// Returns the position for a ledger's entry. The loaded ones come first, and then any new ones.
fn Stored.position_of(self, at: Size) -> Int {
  if at < @rows.size { @rows[at].position } else { @next_position + at - @rows.size }
}

// These claims are proved for each `change` that the program passes.
fn keep_rules<E>(edit ledger: Ledger, change: pure fn(edit Ledger) fails E | error.Error) {
  claim if succeeds {
    ledger.latest == (old ledger).latest + 1 and is_sound(ledger.current())
  }

  claim keeps_versions((old ledger).entries, ledger.entries, (old ledger).latest)
  claim if succeeds {
    keeps_history((old ledger).entries, ledger.entries, ledger.latest)
  }

  claim if succeeds and is_within_quotas((old ledger).current()) {
    is_within_quotas(ledger.current())
  }

  change(edit ledger)
}

fn describe_latest(ledger: Ledger) -> Published {
  Published {
    number: ledger.latest,
    merge_count: ledger.merge_count(),
    added: ledger.entries.count(entry => entry.added_in == ledger.latest),
    retracted: ledger.entries.count(entry => entry.retracted_in == ledger.latest),
  }
}
