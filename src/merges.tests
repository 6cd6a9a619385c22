pub fn token_of(text: Str) -> Token { Token { bytes: copy text.bytes } }

pub fn tokens_of(text: Str) -> List<Token> { text.words().map(word => token_of(word)) }

// Reads merges that are written in plain letters, as in "t+h th+e".
pub fn merges_of(text: Str) -> List<Merge> {
  text.words().map(word => {
    (left, right) = word.cut('+')
    Merge { left: token_of(left), right: token_of(right else panic("a merge needs a +")) }
  })
}

fn fault_in(text: Str) -> Text {
  fault = first_fault(merges_of(text)) else return "none"
  "{fault.problem} {fault.token.bytes.utf8_lossy()} at {fault.rank}"
}

test fault_in {
  ""                  => "none"
  "t+h th+e"          => "none"
  "a+a aa+aa"         => "none"
  "th+e"              => "unknown_input th at 0"
  "t+he"              => "unknown_input he at 0"
  "th+e t+h"          => "unknown_input th at 0"
  "t+h t+h"           => "duplicate_token th at 1"
  "t+h h+e th+e t+he" => "duplicate_token the at 3"
  "t+h t+h x+yz"      => "duplicate_token th at 1"
}

fn dependents_in(text: Str, tokens: Str) -> List<Int> {
  lost = lost_with(merges_of(text), tokens_of(tokens))
  lost.filter(each => not each.is_named).map(dependent => Int(dependent.rank))
}

test dependents_in {
  "t+h i+n", "th"                  => []
  "t+h th+e i+n w+th", "th"        => [1, 3]
  "t+h th+e the+n then+then", "th" => [1, 2, 3]
  "t+h th+e the+n", "the"          => [2]
  "t+h h+e t+he", "th"             => []  // "the" begins with "th", but isn't made from it.
  "t+h th+e the+n", "then th"      => [1]
  "t+h i+n th+in in+g", "in th in" => [2, 3]
  "t+h th+e", ""                   => []
}
