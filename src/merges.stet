// The rules of one merge table. A table is a list, and a merge's rank is its position there, so
// ranks can't have gaps or repeats.
part proofs/merges

import json { Json }
import sql { Row }
import ./tokens { Token }

pub data Merge { left: Token, right: Token }
pub Merge is Json

pub Merge is Row {
  left as "left_token"
  right as "right_token"
}

// Returns the token that this merge makes.
pub fn Merge.token(self) -> Token {
  claim result.bytes == bytes_made_by(self)

  Token { bytes: @left.bytes + @right.bytes }
}

// ## The rules

pub spec fn bytes_made_by(merge: Merge) -> [u8] { merge.left.bytes + merge.right.bytes }

pub spec fn makes(merges: [Merge], token: [u8]) -> Bool {
  any merge in merges { bytes_made_by(merge) == token }
}

// A token exists if it's a base byte, or one of the merges makes it.
pub spec fn exists_after(merges: [Merge], token: [u8]) -> Bool {
  token.size == 1 or makes(merges, token)
}

pub spec fn may_follow(earlier: [Merge], merge: Merge) -> Bool {
  exists_after(earlier, merge.left.bytes)
    and exists_after(earlier, merge.right.bytes)
    and not makes(earlier, bytes_made_by(merge))
}

// Each merge's inputs exist before it, and no two merges make the same token.
pub spec fn is_sound(merges: [Merge]) -> Bool {
  every rank in 0..merges.size { may_follow(merges[..rank], merges[rank]) }
}

// What's left of a table, in the same order, when some merges have been taken out.
pub spec fn all_but(merges: [Merge], retracted: [Merge]) -> [Merge] {
  claim if retracted.is_empty() { result == merges }

  merges.filter(merge => not retracted.has(merge))
}

// ## Checking a table

pub type Problem = unknown_input | duplicate_token

// The merge at `rank` uses `token` before it exists, or makes it a second time.
pub data Fault { rank: Size, problem: Problem, token: Token }

// Returns the fault of the lowest rank, if the table has one.
pub fn first_fault(merges: [Merge]) -> Fault? {
  claim (result is none) == is_sound(merges)
  claim if result is some(fault) {
    fault.rank < merges.size
      and is_sound(merges[..fault.rank])
      and not may_follow(merges[..fault.rank], merges[fault.rank])
  }

  var made = Set<List<u8>>()
  for rank, merge in merges {
    invariant every bytes: List<u8> { made.has(bytes) == makes(merges[..rank], bytes) }

    if merge.left.bytes.size != 1 and not made.has(merge.left.bytes) {
      return Fault { rank, problem: :unknown_input, token: merge.left }
    }

    if merge.right.bytes.size != 1 and not made.has(merge.right.bytes) {
      return Fault { rank, problem: :unknown_input, token: merge.right }
    }

    token = merge.token()
    if made.has(token.bytes) { return Fault { rank, problem: :duplicate_token, token } }
    made.add(token.bytes)
  }

  none
}

// ## Dependents

// Whether `token` is `piece`, or is made from it through any number of merges.
pub spec fn is_built_from(merges: [Merge], token: [u8], piece: [u8]) -> Bool {
  decreases token.size

  token == piece or any merge in merges {
    bytes_made_by(merge) == token
      and (is_built_from(merges, merge.left.bytes, piece)
        or is_built_from(merges, merge.right.bytes, piece))
  }
}

pub spec fn depends_on(merges: [Merge], merge: Merge, piece: [u8]) -> Bool {
  bytes_made_by(merge) != piece and is_built_from(merges, bytes_made_by(merge), piece)
}

// The table that's left when `piece` and all that's built from it have been taken out.
pub spec fn without(merges: [Merge], piece: [u8]) -> [Merge] {
  claim result.sum(merge => bytes_made_by(merge).size)
    <= merges.sum(merge => bytes_made_by(merge).size)

  merges.filter(merge => not is_built_from(merges, bytes_made_by(merge), piece))
}

pub spec fn is_among(token: [u8], pieces: [Token]) -> Bool {
  any piece in pieces { piece.bytes == token }
}

pub spec fn is_built_from_any(merges: [Merge], token: [u8], pieces: [Token]) -> Bool {
  any piece in pieces { is_built_from(merges, token, piece.bytes) }
}

// Whether `merge` makes none of the pieces, but depends on one of them.
pub spec fn is_dependent(merges: [Merge], merge: Merge, pieces: [Token]) -> Bool {
  not is_among(bytes_made_by(merge), pieces)
    and any piece in pieces { depends_on(merges, merge, piece.bytes) }
}

fn bytes_of(pieces: [Token]) -> Set<List<u8>> {
  claim every bytes: List<u8> { result.has(bytes) == is_among(bytes, pieces) }

  var all = Set<List<u8>>()
  for piece in pieces { all.add(piece.bytes) }
  all
}

// Returns the index of the first piece that no merge makes.
pub fn first_unmade(merges: [Merge], pieces: [Token]) -> Size? {
  claim (result is none) == every piece in pieces { makes(merges, piece.bytes) }
  claim if result is some(at) {
    at < pieces.size
      and not makes(merges, pieces[at].bytes)
      and every piece in pieces[..at] { makes(merges, piece.bytes) }
  }

  var unmade = bytes_of(pieces)
  for rank, merge in merges {
    invariant every bytes: List<u8> {
      unmade.has(bytes) == (is_among(bytes, pieces) and not makes(merges[..rank], bytes))
    }

    _ = unmade.swap_remove(merge.token().bytes)
  }

  pieces.find_where(piece => unmade.has(piece.bytes))
}

// Returns the bytes of the pieces, and of each token that's built from one of them.
fn tokens_built_from(merges: [Merge], pieces: [Token]) -> Set<List<u8>> {
  proved require is_sound(merges)
  claim every merge in merges {
    result.has(bytes_made_by(merge)) == is_built_from_any(merges, bytes_made_by(merge), pieces)
  }

  var built = bytes_of(pieces)
  for rank, merge in merges {
    invariant every bytes: List<u8> {
      built.has(bytes)
        == (is_among(bytes, pieces)
          or (makes(merges[..rank], bytes) and is_built_from_any(merges, bytes, pieces)))
    }

    // Inputs have lower ranks, so one pass in order of rank finds them all.
    proof built_from_any_inputs(merges, rank, pieces)
    if built.has(merge.left.bytes) or built.has(merge.right.bytes) {
      built.add(merge.token().bytes)
    }
  }

  built
}

// A merge that a retraction takes out, with its rank before that. It's either named, or depends on
// one that is. A proposal saves these as JSON, so the fields have to keep their names.
pub data LostMerge { rank: Size, merge: Merge, is_named: Bool }
pub LostMerge is Json

// Returns the merges that make the named tokens, and all that depend on those, in order of rank.
pub fn lost_with(merges: [Merge], named: [Token]) -> List<LostMerge> {
  proved require is_sound(merges)
  claim result.map(each => each.merge)
    == merges.filter(merge => is_built_from_any(merges, bytes_made_by(merge), named))
  claim result.filter(each => not each.is_named).map(each => each.merge)
    == merges.filter(merge => is_dependent(merges, merge, named))
  claim every each in result {
    merges.get(each.rank) == some(each.merge)
      and each.is_named == is_among(bytes_made_by(each.merge), named)
  }

  (wanted, built) = (bytes_of(named), tokens_built_from(merges, named))
  var lost = List<LostMerge>()
  for rank, merge in merges {
    token = merge.token()
    if built.has(token.bytes) {
      lost.push(LostMerge { rank, merge, is_named: wanted.has(token.bytes) })
    }
  }

  lost
}
