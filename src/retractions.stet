// Taking a merge out of a vocabulary, which publishes a new version at once.
import error
import json { Json }
import server/db { Tx }
import server/http
import server/row_ids
import server/verbs { Verbs }
import ./access { Researcher }
import ./ledger { Refusal }
import ./merges { LostMerge }
import ./publishing { Credit, Published }
import ./tokens { Token }
import ./vocabularies { Name, Note }

pub fn add_routes(edit router: http.Router<Text>) {
  router.change("POST /teams/:team/vocabularies/:name/retractions", retract)
}

// The merge is named by the token that it makes, since its rank may have moved by now. Whoever has
// seen a list of dependents can send that list's version as `if_latest`, to lose no others.
data Retraction is Json {
  token: Token,
  with_dependents: Bool = false,
  if_latest: Int? = none,
  note: Note = "",
}

data Dependent is Json { rank: Int, left: Token, right: Token, token: Token }

// It begins with the fields of any other error.
pub type HasDependents {
  error: Text = "has_dependents",
  message: Text = "later merges depend on that one",
  version: Int,
  dependents: List<Dependent>,
}

pub HasDependents is Json

pub fn HasDependents.of(version: Int, listed: [LostMerge]) -> HasDependents {
  HasDependents { version, dependents: listed.map(Dependent.of) }
}

pub fn no_such_merge() -> error.Error {
  error.conflict("no merge in the latest version makes that token", code: "no_such_merge")
}

// The reply to a retraction, or to a proposal of one.
pub type Outcome<T> = created(T) | refused(HasDependents)

pub Outcome<T: Json> is http.Reply {
  fn respond(take self) -> http.Response {
    match self {
      :created(made) => http.json(201, json.encode(made))
      :refused(refusal) => http.json(409, json.encode(refusal))
    }
  }
}

// A refusal saves nothing, so it's never repeated.
pub HasDependents is row_ids.Searchable {
  skip error
  skip message
  skip dependents
}

fn retract(
  researcher: Researcher,
  edit tx: Tx,
  name: Name,
  wanted: Retraction,
) -> Outcome<Published> {
  // The team is locked, so this stays the latest until the commit.
  found = vocabularies.find(edit tx, researcher, name)
  latest = found.vocabulary.latest_version
  if wanted.if_latest is some(expected) and expected != latest {
    fail error.conflict("that isn't the latest version", code: "not_latest")
  }

  credit = Credit { author: researcher.caller.id, note: wanted.note }
  published = publishing.publish(edit tx, researcher, found.id, credit, ledger => {
    ledger.retract(wanted.token, wanted.with_dependents)
  }) catch Refusal(refusal) {
    match refusal {
      :not_in_table(_) => fail no_such_merge()
      :has_dependents(listed) => return :refused(HasDependents.of(latest, listed))
    }
  }

  :created(published)
}

fn Dependent.of(ranked: LostMerge) -> Dependent {
  Dependent {
    rank: ranked.rank,
    left: ranked.merge.left,
    right: ranked.merge.right,
    token: ranked.merge.token(),
  }
}
