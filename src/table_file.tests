import ./merges { merges_of }

fn file_with(text: Str) -> Text {
  var sheet = sheet_of(merges_of(text))
  sheet.take_text()
}

// The claim's spec could be changed along with the code, so these are written out.
test file_with {
  ""         => "rank,left,right,token\r\n"
  "t+h th+e" => "rank,left,right,token\r\n0,74,68,7468\r\n1,7468,65,746865\r\n"
  `,+"`      => "rank,left,right,token\r\n0,2c,22,2c22\r\n"
}
