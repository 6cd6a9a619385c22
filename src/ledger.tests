import ./merges { merges_of, token_of, tokens_of }

test "each addition makes a version, and leaves the earlier ones" {
  var ledger = Ledger {}
  ledger.replace([], merges_of("t+h"))
  ledger.replace([], merges_of("th+e i+n"))
  expect ledger.latest == 2
  expect table_at(ledger.entries, 1) == merges_of("t+h")
  expect table_at(ledger.entries, 2) == merges_of("t+h th+e i+n")
}

test "one bad merge keeps out all that came with it" {
  var ledger = Ledger {}
  ledger.replace([], merges_of("t+h"))
  expect ledger.replace([], merges_of("i+n t+h")) fails Fault {
    rank: 2,
    problem: :duplicate_token,
    ..,
  }

  expect ledger.latest == 1 and ledger.entries.size == 1
}

test "entries that break a rule don't make a ledger" {
  [th, the] = merges_of("t+h th+e") else panic("there are two")
  second = Entry { merge: the, added_in: 1 }
  expect Ledger.of(1, [Entry { merge: th, added_in: 1 }, second]) is not none
  expect Ledger.of(1, [second]) is none
  expect Ledger.of(2, [Entry { merge: th, added_in: 1, retracted_in: 2 }, second]) is none
  expect Ledger.of(1, [Entry { merge: th, added_in: 2 }]) is none
  expect Ledger.of(1, [Entry { merge: th, added_in: 1, retracted_in: 2 }]) is none
}

pub fn ledger_of(text: Str) -> Ledger {
  var ledger = Ledger {}
  ledger.replace([], merges_of(text))
  ledger
}

test "a retraction renumbers the later ranks, in a new version" {
  var ledger = ledger_of("t+h i+n th+e")
  ledger.retract(token_of("in"), false)
  expect table_at(ledger.entries, 2) == merges_of("t+h th+e")
  expect table_at(ledger.entries, 1) == merges_of("t+h i+n th+e")
}

test "dependents are listed, unless they're to go too" {
  var ledger = ledger_of("t+h i+n th+e the+n")
  expect ledger.retract(token_of("th"), false) fails :has_dependents([
    LostMerge { rank: 2, .. },
    LostMerge { rank: 3, .. },
  ])
  ledger.retract(token_of("th"), true)
  expect table_at(ledger.entries, 2) == merges_of("i+n")
}

test "a base byte can't be retracted, and nor can a merge that has gone" {
  var ledger = ledger_of("t+h i+n")
  ledger.retract(token_of("in"), false)
  expect ledger.retract(token_of(each("t", "in", "xy")), true) fails :not_in_table(0)
}

// Returns the ranks that would go, with a star on those that weren't named.
fn planned(named: Str, with_dependents: Bool) -> Text {
  ledger = ledger_of("t+h th+e i+n in+g a+n the+n")
  lost = ledger.plan_retraction(tokens_of(named), with_dependents) catch refusal {
    return match refusal {
      :not_in_table(at) => "no merge for {at}"
      :has_dependents(listed) => "needs {listed.map(each => each.rank)}"
    }
  }

  lost.map(each => "{each.rank}{if each.is_named { "" } else { "*" }}").join(" ")
}

test planned {
  "", true              => ""
  "an in ing an", false => "2 3 4"
  "then th", false      => "needs [1]"
  "then th", true       => "0 1* 5"
  "in th", false        => "needs [1, 3, 5]"
  "th zz t", false      => "no merge for 1"
  "an t", true          => "no merge for 1"
}

test "of several tokens, the first that no merge makes is refused, ahead of any dependents" {
  ledger = ledger_of("t+h th+e")
  expect ledger.plan_retraction(tokens_of("th th zz t"), false) fails :not_in_table(2)
  expect ledger.plan_retraction(tokens_of("the th the"), false) succeeds
}

test "a retracted token can be made again in another way" {
  var ledger = ledger_of("t+h h+e th+e")
  ledger.retract(token_of("the"), false)
  ledger.replace([], merges_of("t+he"))
  ledger.retract(token_of("th"), false)
  expect table_at(ledger.entries, 4) == merges_of("h+e t+he")
  expect ledger.entries.map(entry => entry.retracted_in else 0) == [4, 0, 2, 0]
}

test "one version can take merges out, and make one of their tokens again at the end" {
  var ledger = ledger_of("t+h th+e i+n")
  again = each("th+e", "h+e t+he")
  ledger.replace(merges_of("th+e"), merges_of(again))
  expect ledger.latest == 2
  expect table_at(ledger.entries, 2) == merges_of("t+h i+n {again}")
  expect table_at(ledger.entries, 1) == merges_of("t+h th+e i+n")
}

test "a replacement is judged against what it leaves, and takes nothing out if it's refused" {
  var ledger = ledger_of("a+n t+h")
  expect ledger.replace(merges_of("a+n"), merges_of("an+d")) fails Fault {
    rank: 1,
    problem: :unknown_input,
    ..,
  }

  expect ledger.latest == 1 and ledger.entries.all(entry => entry.retracted_in is none)
}

// ## A plain model
// It's written from the spec alone, and keeps a whole copy of each version.

pub type Rule = (Text, Text)

pub fn breaks_no_rule(rules: [Rule]) -> Bool {
  var known: List<Text> = ["a", "b"]
  for (left, right) in rules {
    if not known.has(left) or not known.has(right) or known.has(left + right) { return false }
    known.push(left + right)
  }

  true
}

// Takes out a token's merge, and then each merge that's left without one of its inputs.
pub fn model_without(rules: [Rule], token: Str) -> List<Rule> {
  var kept = List<Rule>()
  for rule in rules {
    if rule.0 + rule.1 != token and breaks_no_rule(kept + [rule]) { kept.push(rule) }
  }

  kept
}

// A number picks one of the tokens that have been tried so far, so steps often build on each other.
type Step = add(u8, u8) | retract(u8, Bool)

test "a ledger agrees with a copy of each version" (steps: List<Step>) {
  var ledger = Ledger {}, versions: List<List<Rule>> = [[]], tried: List<Text> = ["a", "b"]
  for step in steps {
    var next = copy versions[versions.size - 1], is_allowed = false, is_done = true
    match step {
      :add(first, second) => {
        (left, right) = (tried[first % tried.size], tried[second % tried.size])
        if left.size + right.size > tokens.max_bytes { continue }
        tried.push_unique(left + right)
        next.push((left, right))
        is_allowed = breaks_no_rule(next)
        ledger.replace([], merges_of("{left}+{right}")) catch _ { is_done = false }
      }
      :retract(pick, with_dependents) => {
        token = tried[pick % tried.size]
        size_before = next.size
        next = model_without(next, token)
        is_allowed = next.size == size_before - 1 or (with_dependents and next.size < size_before)
        ledger.retract(token_of(token), with_dependents) catch _ { is_done = false }
      }
    }

    expect is_done == is_allowed
    if is_allowed { versions.push(next) }
  }

  expect ledger.latest == versions.size - 1
  for number, rules in versions {
    expect table_at(ledger.entries, number)
      == merges_of(rules.map(rule => "{rule.0}+{rule.1}").join(" "))
  }
}
