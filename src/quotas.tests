import ./ledger { ledger_of }
import ./merges { merges_of, token_of }

fn copies(count: Size, text: Str) -> List<Merge> { List.filled(count, merges_of(text)[0]) }

test "only the latest version's merges count toward the quota of merges" {
  var ledger = ledger_of("t+h i+n")
  ledger.retract(token_of("th"), false)
  expect require_room(ledger, [], copies(299_999, "a+b")) succeeds
  expect require_room(ledger, [], copies(300_000, "a+b")) fails error.Error { status: 409, .. }
}

test "a replacement has the room of the merges that it takes out" {
  ledger = ledger_of("t+h i+n")
  gone = merges_of("t+h")
  expect require_room(ledger, gone, copies(299_999, "a+b")) succeeds
  expect require_room(ledger, gone, copies(300_000, "a+b")) fails error.Error { status: 409, .. }
}

test "a vocabulary's tokens may come to 8 MiB" {
  (empty, full) = (ledger_of(""), copies(8_192, "{"a".repeat(1_023)}+a"))
  expect require_room(empty, [], full) succeeds
  expect require_room(empty, [], full + merges_of("a+b")) fails error.Error { status: 409, .. }
}
