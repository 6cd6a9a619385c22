// A team's named vocabularies.
import error
import json { Json }
import sql { Row }
import server/db { Page, Tx }
import server/http { Created }
import server/owned
import server/row
import server/row_ids
import server/verbs { Verbs }
import ./access { InTeam, Owner, Reader, Researcher }

pub fn add_routes(edit router: http.Router<Text>) {
  router.change("POST /teams/:team/vocabularies", add_vocabulary)
  router.query("GET /teams/:team/vocabularies", list_vocabularies)
  router.query("GET /teams/:team/vocabularies/:name", show_vocabulary)
  router.change("POST /teams/:team/vocabularies/:name/rename", rename)
}

const max_per_team = 1_000

// A name goes in paths and in the names of downloaded files.
fn is_name(text: Str) -> Bool {
  1 <= text.size <= 64
    and text[0] is 'a'..='z' | '0'..='9'
    and text.bytes.all(byte => byte is 'a'..='z' | '0'..='9' | '-' | '_' | '.')
}

pub type Name = Text
  where is_name(it), "must be 1 to 64 of a-z, 0-9, -, _ and ., and begin with a letter or a digit"

// What someone says about a proposal, a review or a retraction.
pub type Note = Text where it.char_count() <= 2_000

pub data Vocabulary { name: Text, latest_version: Int }
pub Vocabulary is Json
pub Vocabulary is Row

// A vocabulary is never deleted, so a repeated reply may always show its name.
pub Vocabulary is row_ids.Searchable { skip name }

// What a vocabulary's proposals, versions and merges know it by, within its team.
pub type VocabularyId = distinct Text
pub VocabularyId is Row

pub data Found is Row { id: VocabularyId, vocabulary: Vocabulary }

fn all<least>(member: InTeam<least>) -> sql.Rows<Found> {
  """
    select name as id, coalesce(renamed_to, name) as name, latest_version
    from {access.vocabularies(member)}
    """
}

// Returns the vocabulary that has this name now, or had it before a rename.
fn holder_of<least>(edit tx: Tx, member: InTeam<least>, name: Str) -> Found? {
  tx.one<Found>("""
    select * from {all(member)} found
    where id = coalesce((select vocabulary from {access.aliases(member)} where name = {name}), {name})
    """)
}

// Fails with 404 if the team has no such vocabulary.
pub fn find<least>(edit tx: Tx, member: InTeam<least>, name: Str) -> Found {
  error.found(holder_of(edit tx, member, name))
}

pub fn latest_version(edit tx: Tx, researcher: Researcher, id: VocabularyId) -> Int {
  row.required(tx.one<Int>("select latest_version from {all(researcher)} found where id = {id}"))
}

data NewName is Json { name: Name }

// A name has only a few plain characters, so it's safe in a message.
fn name_taken(holder: Found) -> error.Error {
  message = error.any_text("that name belongs to the vocabulary called {holder.vocabulary.name}")
  error.conflict(message, code: "name_taken")
}

fn add_vocabulary(researcher: Researcher, edit tx: Tx, new: NewName) -> Created<Vocabulary> {
  count = row.required(tx.one<Int>("select count(*) from {access.vocabularies(researcher)}"))
  if count >= max_per_team {
    fail error.conflict("the team has too many vocabularies", code: "over_quota")
  }

  // The team is locked, so the name stays free until the commit.
  if holder_of(edit tx, researcher, new.name) is some(holder) { fail name_taken(holder) }

  Created(row.required(tx.execute_one<Vocabulary>("""
    insert into {access.writable_vocabularies(researcher)} (name) values ({new.name}) returning *
    """)))
}

fn list_vocabularies(reader: Reader, edit tx: Tx, paging: owned.Wanted<100>) -> Page<Vocabulary> {
  rows: sql.Rows<Vocabulary> = "select name, latest_version from {all(reader)} found"
  tx.page<Vocabulary>(rows, "name", paging.page())
}

fn show_vocabulary(reader: Reader, edit tx: Tx, name: Name) -> Vocabulary {
  find(edit tx, reader, name).vocabulary
}

fn rename(owner: Owner, edit tx: Tx, name: Name, new: NewName) -> Vocabulary {
  Found { id, vocabulary } = find(edit tx, owner, name)
  if new.name == vocabulary.name { return vocabulary }
  if holder_of(edit tx, owner, new.name) is some(holder) and holder.id != id {
    fail name_taken(holder)
  }

  // Jobs and reviewers may be using any of its names, so it keeps them all.
  tx.execute("""
    insert into {access.writable_aliases(owner)} (name, vocabulary) values ({new.name}, {id})
    on conflict (team, name) do nothing
    """)
  tx.must_change("""
    update {access.renamable_vocabularies(owner)} set renamed_to = {new.name} where name = {id}
    """)

  Vocabulary { ..vocabulary, name: new.name }
}
