// The CSV file that a training job gets for a version. Jobs may keep a checksum of it, so its bytes
// mustn't change between releases.
import codec
import csv
import server/http
import server/sheets
import ./merges { Merge, bytes_made_by }

spec fn line_of(rank: Int, merge: Merge) -> [u8] {
  signed_decimal(rank)
    + ","
    + codec.hex_of(merge.left.bytes)
    + ","
    + codec.hex_of(merge.right.bytes)
    + ","
    + codec.hex_of(bytes_made_by(merge))
    + "\r\n"
}

// A header, and then a line for each merge in order, with ranks from zero.
pub spec fn file_of(merges: [Merge]) -> [u8] {
  last = merges.last() else return "rank,left,right,token\r\n"
  file_of(merges[..merges.size - 1]) + line_of(merges.size - 1, last)
}

pub fn download(file_name: Str, merges: [Merge]) -> http.Response {
  claim result.bytes() is some(body) and body == file_of(merges)

  sheets.download(file_name, sheet_of(merges))
}

fn sheet_of(merges: [Merge]) -> csv.Writer {
  claim result.pending_text() == file_of(merges)

  var sheet = csv.Writer.for_programs(',')
  header: List<Text> = ["rank", "left", "right", "token"]
  prove csv.format_row(header, 4, ',') == "rank,left,right,token"

  sheet.write_row(header)
  for rank, merge in merges {
    invariant sheet.pending_text() == file_of(merges[..rank])

    cells = cells_of(rank, merge)
    sheet.write_row(cells)
  }

  sheet
}

fn cells_of(rank: Size, merge: Merge) -> [Text; 4] {
  claim csv.format_row(result, 4, ',') + "\r\n" == line_of(rank, merge)

  cells = ["{rank}", "{merge.left}", "{merge.right}", "{merge.token()}"]

  // Hex digits need no quotes.
  proof codec.hex_digits_match_bytes(merge.left.bytes)
  proof codec.hex_digits_match_bytes(merge.right.bytes)
  proof codec.hex_digits_match_bytes(bytes_made_by(merge))
  cells
}
