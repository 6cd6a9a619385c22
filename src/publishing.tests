import ./merges { merges_of, token_of }

fn empty_ledger() -> Ledger {
  Ledger.of(0, []) else panic("an empty ledger breaks no rule")
}

fn placed(position: Int, merge: Merge, added_in: Int) -> Placed {
  Placed { position, entry: Entry { merge, added_in } }
}

fn copies(count: Size, text: Str) -> List<Merge> { List.filled(count, merges_of(text)[0]) }

test "only the latest version's merges count toward the quota of merges" {
  var ledger = empty_ledger()
  ledger.replace([], merges_of("t+h i+n"))
  ledger.retract(token_of("th"), false)
  expect require_room(ledger, [], copies(299_999, "a+b")) succeeds
  expect require_room(ledger, [], copies(300_000, "a+b")) fails error.Error { status: 409, .. }
}

test "a replacement has the room of the merges that it takes out" {
  var ledger = empty_ledger()
  ledger.replace([], merges_of("t+h i+n"))
  gone = merges_of("t+h")
  expect require_room(ledger, gone, copies(299_999, "a+b")) succeeds
  expect require_room(ledger, gone, copies(300_000, "a+b")) fails error.Error { status: 409, .. }
}

test "a vocabulary's tokens may come to 8 MiB" {
  full = copies(8_192, "{"a".repeat(1_023)}+a")
  expect require_room(empty_ledger(), [], full) succeeds
  expect require_room(empty_ledger(), [], full + merges_of("a+b")) fails error.Error {
    status: 409,
    ..,
  }
}

test "a publication keeps its rows' positions, and puts new ones after any that were retracted" {
  [th, the, on] = merges_of("t+h th+e o+n") else panic("there are three")
  var stored = Stored { latest: 5, rows: [placed(2, th, 1), placed(7, the, 3)], next_position: 9 }

  retraction = stored.publish(ledger => ledger.retract(token_of("the"), false))
  expect retraction.retracted.map(row => row.position) == [7] and retraction.added.is_empty()

  addition = stored.publish(ledger => ledger.replace([], [on]))
  expect addition.added == [placed(9, on, 7)] and addition.retracted.is_empty()
  expect stored
    == Stored { latest: 7, rows: [placed(2, th, 1), placed(9, on, 7)], next_position: 10 }
}

test "rows that lack a merge's input aren't a ledger" {
  rows = [placed(1, merges_of("th+e")[0], 1)]
  expect Stored { latest: 1, rows, next_position: 2 }.ledger() is none
}

fn is_read(positions: [Int]) -> Bool {
  entry = Entry { merge: merges_of("t+h")[0], added_in: 1 }
  entries_in(positions.map(position => Placed { position, entry })) is not none
}

test is_read {
  []        => true
  [0, 1, 2] => true
  [0, 2, 1] => false
  [1, 0, 2] => false
  [0, 0]    => false
}
