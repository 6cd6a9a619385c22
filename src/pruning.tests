import ./ledger { ledger_of }
import ./merges { merges_of, token_of, tokens_of }

// Returns the ranks that would go, with a star on those that weren't named.
fn planned(named: Str, with_dependents: Bool) -> Text {
  ledger = ledger_of("t+h th+e i+n in+g a+n the+n")
  pruned = plan(ledger, tokens_of(named), with_dependents) catch refusal {
    return match refusal {
      :not_in_table(at) => "no merge for {at}"
      :has_dependents(listed) => "needs {listed.map(each => each.rank)}"
    }
  }

  pruned.map(each => "{each.rank}{if each.is_named { "" } else { "*" }}").join(" ")
}

test planned {
  "", true              => ""
  "an in ing an", false => "2 3 4"
  "then th", false      => "needs [1]"
  "then th", true       => "0 1* 5"
  "in th", false        => "needs [1, 3, 5]"
  "th zz t", false      => "no merge for 1"
  "an t", true          => "no merge for 1"
}

test "a pruning is stale for good once one of its merges has gone, even if it's made again" {
  var ledger = ledger_of("t+h a+n")
  (both, an) = (merges_of("t+h a+n"), merges_of("a+n"))
  expect not is_stale(ledger, 1, both)

  ledger.retract(token_of("an"), false)
  expect is_stale(ledger, 1, both) and not is_stale(ledger, 1, both[..1])

  ledger.replace([], an)
  expect is_stale(ledger, 1, both) and not is_stale(ledger, 3, both)

  ledger.replace(an, an)
  expect is_stale(ledger, 3, both) and not is_stale(ledger, 4, both)
}

test "a pruning is stale just while another merge depends on one of its own" {
  var ledger = ledger_of("i+n in+g")
  retracted = merges_of("i+n in+g")

  // "sing" has their letters, but isn't made from them.
  ledger.replace([], merges_of("s+i n+g si+ng"))
  expect not is_stale(ledger, 1, retracted)

  dependent = merges_of(each("ing+s", "p+in"))
  ledger.replace([], dependent)
  expect is_stale(ledger, 1, retracted) and not is_stale(ledger, none, [])

  ledger.replace(dependent, [])
  expect not is_stale(ledger, 1, retracted)
}
