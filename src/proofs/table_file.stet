part of table_file

// Digits and letters need no quotes.
proof fn plain_row(cells: [Text]) {
  require cells.size == 4
  require every cell in cells {
    every byte in cell.bytes { byte is '0'..='9' | 'a'..='z' }
  }

  claim csv.format_row(cells, 4, ',')
    == cells[0].bytes + "," + cells[1] + "," + cells[2] + "," + cells[3]
}
