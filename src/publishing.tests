import ./merges { merges_of, token_of }

fn empty_ledger() -> Ledger {
  Ledger.of(0, []) else panic("an empty ledger breaks no rule")
}

fn copies(count: Size, text: Str) -> List<Merge> { List.filled(count, merges_of(text)[0]) }

test "only the latest version's merges count toward the quota of merges" {
  var ledger = empty_ledger()
  ledger.add(merges_of("t+h i+n"))
  ledger.retract(token_of("th"), false)
  expect require_room(ledger, copies(299_999, "a+b")) succeeds
  expect require_room(ledger, copies(300_000, "a+b")) fails error.Error { status: 409, .. }
}

test "a vocabulary's tokens may come to 8 MiB" {
  full = copies(8_192, "{"a".repeat(1_023)}+a")
  expect require_room(empty_ledger(), full) succeeds
  expect require_room(empty_ledger(), full + merges_of("a+b")) fails error.Error { status: 409, .. }
}

test "rows with a gap in their positions aren't a ledger" {
  var ledger = empty_ledger()
  ledger.add(merges_of("t+h i+n"))
  var stored = Stored.of(ledger)
  expect stored.is_valid()
  _ = stored.entries.swap_remove(0)
  expect not stored.is_valid()
}

fn is_read(positions: [Int]) -> Bool {
  entry = Entry { merge: merges_of("t+h")[0], added_in: 1 }
  entries_in(positions.map(position => Placed { position, entry })) is not none
}

test is_read {
  []        => true
  [0, 1, 2] => true
  [0, 2, 1] => false
  [1, 0, 2] => false
  [0, 0]    => false
}
