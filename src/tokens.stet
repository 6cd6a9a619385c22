// A token is a string of bytes, and is written in hex. It's known by its bytes and not by a number,
// so it means the same in every version, however the ranks move.
import codec

pub const max_bytes = 1024

pub data Token { bytes: List<u8> } where bytes.size >= 1

pub Token is Shown {
  fn text(self) -> Text {
    claim result == codec.hex_of(@bytes)

    codec.hex(@bytes)
  }
}

pub Token is FromText {
  misfit = "must be 1 to 1024 bytes in hex"

  fn read(text: Str) -> Token? {
    if not (2 <= text.size <= 2 * max_bytes) { return none }
    Token { bytes: try codec.from_hex(text) }
  }
}

// A token that's saved or sent is read back as the same bytes.
pub proof fn reads_back(token: Token) {
  require token.bytes.size <= max_bytes

  claim Token.read(token.text()) == some(token)
}

expect Token.read("00Ff") == Token { bytes: [0, 255] }
expect "{Token { bytes: [0, 255] }}" == "00ff"
expect Token.read(each("", "6", "616", "6g", " 61", "0x61")) is none
expect Token.read("61".repeat(1024)) is not none
expect Token.read("61".repeat(1025)) is none
