part of merges

// No other merge makes the same token, so that token is built from whatever this merge's inputs
// are.
proof fn built_from_inputs(merges: [Merge], rank: Int, piece: [u8]) {
  require is_sound(merges), 0 <= rank < merges.size

  claim is_built_from(merges, bytes_made_by(merges[rank]), piece)
    == (bytes_made_by(merges[rank]) == piece
      or is_built_from(merges, merges[rank].left.bytes, piece)
      or is_built_from(merges, merges[rank].right.bytes, piece))
}

proof fn built_from_any_inputs(merges: [Merge], rank: Int, pieces: [Token]) {
  require is_sound(merges), 0 <= rank < merges.size

  claim is_built_from_any(merges, bytes_made_by(merges[rank]), pieces)
    == (is_among(bytes_made_by(merges[rank]), pieces)
      or is_built_from_any(merges, merges[rank].left.bytes, pieces)
      or is_built_from_any(merges, merges[rank].right.bytes, pieces))
}

// The spec's rule in its own words, which `is_sound` has to imply.
pub proof fn no_token_is_made_twice(merges: [Merge]) {
  require is_sound(merges)

  claim every later in 0..merges.size {
    every earlier in 0..later {
      bytes_made_by(merges[earlier]) != bytes_made_by(merges[later])
    }
  }
}

// A retraction never leaves a merge without one of its inputs.
pub proof fn sound_without(merges: [Merge], piece: [u8]) {
  require is_sound(merges)

  claim is_sound(without(merges, piece))

  sound_start_without(merges, merges.size, piece)
}

proof fn sound_start_without(merges: [Merge], count: Int, piece: [u8]) {
  require is_sound(merges), 0 <= count <= merges.size

  claim is_sound(
    merges[..count].filter(merge => not is_built_from(merges, bytes_made_by(merge), piece))
  )

  if count > 0 {
    sound_start_without(merges, count - 1, piece)
    built_from_inputs(merges, count - 1, piece)
  }
}
