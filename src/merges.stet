// The rules of one merge table. A table is a list, and a merge's rank is its position there, so
// ranks can't have gaps or repeats.
part proofs/merges

import json { Json }
import sql { Row }
import ./tokens { Token }

pub data Merge { left: Token, right: Token }
pub Merge is Json

pub Merge is Row {
  left as "left_token"
  right as "right_token"
}

// Returns the token that this merge makes.
pub fn Merge.token(self) -> Token {
  claim result.bytes == bytes_made_by(self)

  Token { bytes: @left.bytes + @right.bytes }
}

// ## The rules

pub spec fn bytes_made_by(merge: Merge) -> [u8] { merge.left.bytes + merge.right.bytes }

pub spec fn makes(merges: [Merge], token: [u8]) -> Bool {
  any merge in merges { bytes_made_by(merge) == token }
}

// A token exists if it's a base byte, or one of the merges makes it.
pub spec fn exists_after(merges: [Merge], token: [u8]) -> Bool {
  token.size == 1 or makes(merges, token)
}

pub spec fn may_follow(earlier: [Merge], merge: Merge) -> Bool {
  exists_after(earlier, merge.left.bytes)
    and exists_after(earlier, merge.right.bytes)
    and not makes(earlier, bytes_made_by(merge))
}

// Each merge's inputs exist before it, and no two merges make the same token.
pub spec fn is_sound(merges: [Merge]) -> Bool {
  every rank in 0..merges.size { may_follow(merges[..rank], merges[rank]) }
}

// ## Checking a table

pub type Problem = unknown_input | duplicate_token

// The merge at `rank` uses `token` before it exists, or makes it a second time.
pub data Fault { rank: Size, problem: Problem, token: Token }

// Returns the fault of the lowest rank, if the table has one.
pub fn first_fault(merges: [Merge]) -> Fault? {
  claim (result is none) == is_sound(merges)
  claim if result is some(fault) {
    fault.rank < merges.size
      and is_sound(merges[..fault.rank])
      and not may_follow(merges[..fault.rank], merges[fault.rank])
  }

  var made = Set<List<u8>>()
  for rank, merge in merges {
    invariant every bytes: List<u8> { made.has(bytes) == makes(merges[..rank], bytes) }

    if merge.left.bytes.size != 1 and not made.has(merge.left.bytes) {
      return Fault { rank, problem: :unknown_input, token: merge.left }
    }

    if merge.right.bytes.size != 1 and not made.has(merge.right.bytes) {
      return Fault { rank, problem: :unknown_input, token: merge.right }
    }

    token = merge.token()
    if made.has(token.bytes) { return Fault { rank, problem: :duplicate_token, token } }
    made.add(token.bytes)
  }

  none
}

// ## Dependents

// Whether `token` is `piece`, or is made from it through any number of merges.
pub spec fn is_built_from(merges: [Merge], token: [u8], piece: [u8]) -> Bool {
  decreases token.size

  token == piece or any merge in merges {
    bytes_made_by(merge) == token
      and (is_built_from(merges, merge.left.bytes, piece)
        or is_built_from(merges, merge.right.bytes, piece))
  }
}

pub spec fn depends_on(merges: [Merge], merge: Merge, piece: [u8]) -> Bool {
  bytes_made_by(merge) != piece and is_built_from(merges, bytes_made_by(merge), piece)
}

// The table that's left when `piece` and all that's built from it have been taken out.
pub spec fn without(merges: [Merge], piece: [u8]) -> [Merge] {
  merges.filter(merge => not is_built_from(merges, bytes_made_by(merge), piece))
}

// Returns the bytes of `piece`, and of each token that's built from it.
pub fn tokens_built_from(merges: [Merge], piece: Token) -> Set<List<u8>> {
  proved require is_sound(merges)
  claim every merge in merges {
    result.has(bytes_made_by(merge)) == is_built_from(merges, bytes_made_by(merge), piece.bytes)
  }

  var built = Set<List<u8>>()
  built.add(piece.bytes)
  for rank, merge in merges {
    invariant every bytes: List<u8> {
      built.has(bytes)
        == (bytes == piece.bytes
          or (makes(merges[..rank], bytes) and is_built_from(merges, bytes, piece.bytes)))
    }

    // Inputs have lower ranks, so one pass in order of rank finds them all.
    proof built_from_inputs(merges, rank, piece.bytes)
    if built.has(merge.left.bytes) or built.has(merge.right.bytes) {
      built.add(merge.token().bytes)
    }
  }

  built
}

pub data Ranked { rank: Size, merge: Merge }

// Returns the merges that depend on `piece`, directly or through others, in order of rank.
pub fn dependents_of(merges: [Merge], piece: Token) -> List<Ranked> {
  proved require is_sound(merges)
  claim result.map(each => each.merge)
    == merges.filter(merge => depends_on(merges, merge, piece.bytes))
  claim every each in result { merges.get(each.rank) == some(each.merge) }

  built = tokens_built_from(merges, piece)
  var dependents = List<Ranked>()
  for rank, merge in merges {
    token = merge.token()
    if token != piece and built.has(token.bytes) { dependents.push(Ranked { rank, merge }) }
  }

  dependents
}
