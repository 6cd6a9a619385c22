import ./ledger { ledger_of }
import ./merges { merges_of, token_of }

test "a pruning is stale for good once one of its merges has gone, even if it's made again" {
  var ledger = ledger_of("t+h a+n")
  (both, an) = (merges_of("t+h a+n"), merges_of("a+n"))
  expect not is_stale(ledger, 1, both)

  ledger.retract(token_of("an"), false)
  expect is_stale(ledger, 1, both) and not is_stale(ledger, 1, both[..1])

  ledger.replace([], an)
  expect is_stale(ledger, 1, both) and not is_stale(ledger, 3, both)

  ledger.replace(an, an)
  expect is_stale(ledger, 3, both) and not is_stale(ledger, 4, both)
}

test "a pruning is stale just while another merge depends on one of its own" {
  var ledger = ledger_of("i+n in+g")
  retracted = merges_of("i+n in+g")

  // "sing" has their letters, but isn't made from them.
  ledger.replace([], merges_of("s+i n+g si+ng"))
  expect not is_stale(ledger, 1, retracted)

  dependent = merges_of(each("ing+s", "p+in"))
  ledger.replace([], dependent)
  expect is_stale(ledger, 1, retracted) and not is_stale(ledger, none, [])

  ledger.replace(dependent, [])
  expect not is_stale(ledger, 1, retracted)
}
