import ./merges { merges_of }

test "each addition makes a version, and leaves the earlier ones" {
  var ledger = Ledger {}
  ledger.add(merges_of("t+h"))
  ledger.add(merges_of("th+e i+n"))
  expect ledger.latest == 2
  expect table_at(ledger.entries, 1) == merges_of("t+h")
  expect table_at(ledger.entries, 2) == merges_of("t+h th+e i+n")
}

test "one bad merge keeps out all that came with it" {
  var ledger = Ledger {}
  ledger.add(merges_of("t+h"))
  expect ledger.add(merges_of("i+n t+h")) fails Fault { rank: 2, problem: :duplicate_token, .. }
  expect ledger.latest == 1 and ledger.entries.size == 1
}

test "entries that break a rule don't make a ledger" {
  [th, the] = merges_of("t+h th+e") else panic("there are two")
  second = Entry { merge: the, added_in: 1 }
  expect Ledger.of(1, [Entry { merge: th, added_in: 1 }, second]) is not none
  expect Ledger.of(1, [second]) is none
  expect Ledger.of(2, [Entry { merge: th, added_in: 1, retracted_in: 2 }, second]) is none
  expect Ledger.of(1, [Entry { merge: th, added_in: 2 }]) is none
  expect Ledger.of(1, [Entry { merge: th, added_in: 1, retracted_in: 2 }]) is none
}
