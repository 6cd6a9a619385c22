// Taking a merge out of a vocabulary, which publishes a new version at once.
import error
import json { Json }
import server/db { Tx }
import server/http
import server/verbs { Verbs }
import ./access { Researcher }
import ./bookkeeping { Published }
import ./ledger { Refusal }
import ./publishing { Credit }
import ./retraction_replies { HasDependents, Outcome, no_such_merge }
import ./tokens { Token }
import ./vocabularies { Name, Note }

pub fn add_routes(edit router: http.Router<Text>) {
  router.change("POST /teams/:team/vocabularies/:name/retractions", retract)
}

// The merge is named by the token that it makes, since its rank may have moved by now. Whoever has
// seen a list of dependents can send that list's version as `if_latest`, to lose no others.
data NewRetraction is Json {
  token: Token,
  with_dependents: Bool = false,
  if_latest: Int? = none,
  note: Note = "",
}

fn retract(
  researcher: Researcher,
  edit tx: Tx,
  name: Name,
  wanted: NewRetraction,
) -> Outcome<Published> {
  // The team is locked, so this stays the latest until the commit.
  found = vocabularies.find(edit tx, researcher, name)
  latest = found.vocabulary.latest_version
  if wanted.if_latest is some(expected) and expected != latest {
    fail error.conflict("that isn't the latest version", code: "not_latest")
  }

  credit = Credit { author: researcher.caller.id, note: wanted.note }
  published = publishing.publish(edit tx, researcher, found.id, credit, ledger => {
    ledger.retract(wanted.token, wanted.with_dependents)
  }) catch Refusal(refusal) {
    match refusal {
      :not_in_table(_) => fail no_such_merge()
      :has_dependents(listed) => return :refused(HasDependents.of(latest, listed))
    }
  }

  :created(published)
}
