pub fn token_of(text: Str) -> Token { Token { bytes: copy text.bytes } }

// Reads merges that are written in plain letters, as in "t+h th+e".
pub fn merges_of(text: Str) -> List<Merge> {
  text.words().map(word => {
    (left, right) = word.cut('+')
    Merge { left: token_of(left), right: token_of(right else panic("a merge needs a +")) }
  })
}

fn fault_in(text: Str) -> Text {
  fault = first_fault(merges_of(text)) else return "none"
  "{fault.problem} {fault.token.bytes.utf8_lossy()} at {fault.rank}"
}

test fault_in {
  ""                  => "none"
  "t+h th+e"          => "none"
  "a+a aa+aa"         => "none"
  "th+e"              => "unknown_input th at 0"
  "t+he"              => "unknown_input he at 0"
  "th+e t+h"          => "unknown_input th at 0"
  "+a"                => "unknown_input  at 0"
  "t+h t+h"           => "duplicate_token th at 1"
  "t+h h+e th+e t+he" => "duplicate_token the at 3"
  "t+h t+h x+yz"      => "duplicate_token th at 1"
}
