import ./merges { merges_of, token_of }

fn placed(position: Int, merge: Merge, added_in: Int) -> Placed {
  Placed { position, entry: Entry { merge, added_in } }
}

test "a publication keeps its rows' positions, and puts new ones after any that were retracted" {
  [th, the, on] = merges_of("t+h th+e o+n") else panic("there are three")
  var stored = Stored { latest: 5, rows: [placed(2, th, 1), placed(7, the, 3)], next_position: 9 }

  retraction = stored.publish(ledger => ledger.retract(token_of("the"), false))
  expect retraction.retracted.map(row => row.position) == [7] and retraction.added.is_empty()

  addition = stored.publish(ledger => ledger.replace([], [on]))
  expect addition.added == [placed(9, on, 7)] and addition.retracted.is_empty()
  expect stored
    == Stored { latest: 7, rows: [placed(2, th, 1), placed(9, on, 7)], next_position: 10 }
}

test "rows that lack a merge's input aren't a ledger" {
  rows = [placed(1, merges_of("th+e")[0], 1)]
  expect Stored { latest: 1, rows, next_position: 2 }.ledger() is none
}

fn is_read(positions: [Int]) -> Bool {
  entry = Entry { merge: merges_of("t+h")[0], added_in: 1 }
  entries_in(positions.map(position => Placed { position, entry })) is not none
}

test is_read {
  []        => true
  [0, 1, 2] => true
  [0, 2, 1] => false
  [1, 0, 2] => false
  [0, 0]    => false
}
