part of bookkeeping

// `rows` are the loaded rows after a change, and `writes` are those of them that it touched. Saving
// those does to all of the vocabulary's rows what the change did to the loaded ones.
proof fn saving(all: [Placed], before: Stored, rows: [Placed], writes: Writes) {
  spec version = writes.published.number
  spec saved = rows_after(all, writes)

  require is_loaded_from(before, all), version == before.latest + 1
  require keeps_history(entries_of(before.rows), entries_of(rows), version)
  require every at, row in rows { row.position == before.position_of(at) }
  require writes.retracted == rows.filter(row => row.entry.retracted_in == version)
  require writes.added == rows[before.rows.size..]

  claim keeps_history(entries_of(all), entries_of(saved), version)
  claim every at, row in saved { row.position == at and row.entry.is_settled_by(version) }
  claim rows_of(saved, version) == rows_of(rows, version)

  prove every at, row in before.rows { row_after(row, writes) == rows[at] }
  unloaded_rows_stay_out(all, before.latest, writes)
}

proof fn loaded_rows(all: [Placed], version: Int) {
  require every at, row in all { row.position == at }

  claim every row in rows_of(all, version) {
    0 <= row.position < all.size and all[row.position] == row and is_in_force(row.entry, version)
  }

  claim every later, row in rows_of(all, version) {
    every earlier in 0..later { rows_of(all, version)[earlier].position < row.position }
  }

  if all.size > 0 { loaded_rows(all[..all.size - 1], version) }
}

proof fn unloaded_rows_stay_out(all: [Placed], latest: Int, writes: Writes) {
  require writes.published.number == latest + 1
  require every row in all { row.entry.is_settled_by(latest) }

  claim rows_of(all.map(row => row_after(row, writes)), latest + 1)
    == rows_of(rows_of(all, latest).map(row => row_after(row, writes)), latest + 1)

  if all.size > 0 { unloaded_rows_stay_out(all[..all.size - 1], latest, writes) }
}

// A version's own rows make the same table as all of the vocabulary's do.
proof fn own_rows_suffice(all: [Placed], version: Int) {
  claim table_of(entries_of(rows_of(all, version)), version) == table_of(entries_of(all), version)

  if all.size > 0 { own_rows_suffice(all[..all.size - 1], version) }
}

proof fn history_keeps_versions(before: [Entry], after: [Entry], latest: Int) {
  require keeps_history(before, after, latest + 1)

  claim keeps_versions(before, after, latest)

  if after.size > 0 {
    history_keeps_versions(
      before[..min(before.size, after.size - 1)],
      after[..after.size - 1],
      latest,
    )
  }
}
