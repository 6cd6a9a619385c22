part of ledger

proof fn appending(entries: [Entry], latest: Int, added: [Merge], new_entries: [Entry]) {
  require new_entries.size == added.size
  require every at, entry in new_entries {
    entry.merge == added[at] and entry.added_in == latest + 1 and entry.retracted_in is none
  }

  claim table_of(entries + new_entries, latest + 1) == table_of(entries, latest + 1) + added
  claim every version: Int {
    if version <= latest {
      table_of(entries + new_entries, version) == table_of(entries, version)
    }
  }

  // The table is the old entries' part, and then the new entries' part.
  filter_join(entries, new_entries, entry => is_in_force(entry, latest + 1))
  prove every version: Int {
    if version <= latest { table_of(new_entries, version).is_empty() }
  }
}

// Whether `marked` is `entries`, except that the next version retracts the latest one's lost
// merges.
spec fn is_marked(
  entries: [Entry],
  latest: Int,
  is_lost: fn(Merge) -> Bool,
  marked: [Entry],
) -> Bool {
  marked.size == entries.size and every at, entry in entries {
    marked[at].merge == entry.merge
      and marked[at].added_in == entry.added_in
      and if is_in_force(entry, latest) and is_lost(entry.merge) {
        marked[at].retracted_in is some(version) and version == latest + 1
      } else {
        marked[at].retracted_in == entry.retracted_in
      }
  }
}

proof fn marking(entries: [Entry], latest: Int, is_lost: fn(Merge) -> Bool, marked: [Entry]) {
  require every entry in entries { entry.is_settled_by(latest) }
  require is_marked(entries, latest, is_lost, marked)

  claim table_of(marked, latest + 1)
    == table_of(entries, latest).filter(merge => not is_lost(merge))
  claim every version: Int {
    if version <= latest { table_of(marked, version) == table_of(entries, version) }
  }

  keeps_only(entries, latest, marked, latest + 1, merge => not is_lost(merge))
  prove every version: Int {
    if version <= latest { table_of(marked, version) == table_of(entries, version) }
  } by {
    if version <= latest { same_table(entries, marked, version) }
  }
}

proof fn keeps_only(
  before: [Entry],
  version: Int,
  after: [Entry],
  next: Int,
  keep: fn(Merge) -> Bool,
) {
  require after.size == before.size
  require every at, entry in before {
    after[at].merge == entry.merge
      and is_in_force(after[at], next) == (is_in_force(entry, version) and keep(entry.merge))
  }

  claim table_of(after, next) == table_of(before, version).filter(keep)

  if before.size > 0 {
    keeps_only(before[..before.size - 1], version, after[..after.size - 1], next, keep)
  }
}

proof fn same_table(before: [Entry], after: [Entry], version: Int) {
  require after.size == before.size
  require every at, entry in before {
    after[at].merge == entry.merge
      and is_in_force(after[at], version) == is_in_force(entry, version)
  }

  claim table_of(after, version) == table_of(before, version)

  keeps_only(before, version, after, version, _ => true)
}
