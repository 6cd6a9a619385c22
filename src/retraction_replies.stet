// What a direct retraction and a proposed one both reply with.
import error
import json { Json }
import server/http
import server/row_ids
import ./merges { LostMerge }
import ./tokens { Token }

// A refusal that lists dependents is a reply of its own, since an error can't hold a list.
pub type Outcome<T> = created(T) | refused(HasDependents)

pub Outcome<T: Json> is http.Reply {
  fn respond(take self) -> http.Response {
    match self {
      :created(made) => http.json(201, json.encode(made))
      :refused(refusal) => http.json(409, json.encode(refusal))
    }
  }
}

// A merge with the same columns as in a version's download.
pub data ShownMerge is Json { rank: Int, left: Token, right: Token, token: Token }

pub fn ShownMerge.of(lost: LostMerge) -> ShownMerge {
  LostMerge { rank, merge, .. } = lost
  ShownMerge { rank, left: merge.left, right: merge.right, token: merge.token() }
}

// It begins with the fields of any other error.
pub type HasDependents {
  error: Text = "has_dependents",
  message: Text = "later merges depend on that one",
  version: Int,
  dependents: List<ShownMerge>,
}

pub HasDependents is Json

// A refusal saves nothing, so it's never repeated.
pub HasDependents is row_ids.Searchable {
  skip error
  skip message
  skip dependents
}

pub fn HasDependents.of(version: Int, listed: [LostMerge]) -> HasDependents {
  HasDependents { version, dependents: listed.map(ShownMerge.of) }
}

pub fn no_such_merge() -> error.Error {
  error.conflict("no merge in the latest version makes that token", code: "no_such_merge")
}
