// A team's named vocabularies.
import error
import json { Json }
import sql { Row }
import server/db { Page, Tx }
import server/http { Created }
import server/owned
import server/row
import server/row_ids
import server/verbs { Verbs }
import ./access { InTeam, Owner, Reader, Researcher, Vocabularies }

pub fn add_routes(edit router: http.Router<Text>) {
  router.change("POST /teams/:team/vocabularies", add_vocabulary)
  router.query("GET /teams/:team/vocabularies", list_vocabularies)
  router.query("GET /teams/:team/vocabularies/:name", show_vocabulary)
  router.change("POST /teams/:team/vocabularies/:name/rename", rename)
}

const max_per_team = 1_000

// A name goes in paths and in the names of downloaded files.
fn is_name(text: Str) -> Bool {
  1 <= text.size <= 64
    and text[0] is 'a'..='z' | '0'..='9'
    and text.bytes.all(byte => byte is 'a'..='z' | '0'..='9' | '-' | '_' | '.')
}

pub type Name = Text
  where is_name(it), "must be 1 to 64 of a-z, 0-9, -, _ and ., and begin with a letter or a digit"

// What someone says about a proposal, a review or a retraction.
pub type Note = Text where it.char_count() <= 2_000

pub data Vocabulary { name: Text, latest_version: Int }
pub Vocabulary is Json
pub Vocabulary is Row

// A vocabulary is never deleted, so a repeated reply may always show its name.
pub Vocabulary is row_ids.Searchable { skip name }

// ## Ids and names
// A vocabulary's id is the name that it was made with, so that a rename doesn't have to rewrite its
// merges. That's why the column `vocabulary.name` holds an id, which needn't be the current name.
// Each later name is a row of `alias`, and `vocabulary.renamed_to` says which of them it has now.

// What a vocabulary's proposals, versions and merges know it by, within its team.
pub type VocabularyId = distinct Text
pub VocabularyId is Row

fn id_from(first_name: Str) -> VocabularyId { VocabularyId(first_name) }

pub data Found is Row { id: VocabularyId, vocabulary: Vocabulary }

fn all<least>(member: InTeam<least>) -> sql.Rows<Found> {
  """
    select name as id, coalesce(renamed_to, name) as name, latest_version
    from {access.vocabularies(member)}
    """
}

// Returns one vocabulary's row, to update. Its `name` column is its id.
fn row_of(take table: sql.Writable<Vocabularies>, id: VocabularyId) -> sql.Writable<Vocabularies> {
  table.where("name = {id}")
}

// Returns the vocabulary that has this name now, or had it before a rename. A name that isn't an
// alias can only be a first name.
fn holder_of<least>(edit tx: Tx, member: InTeam<least>, name: Str) -> Found? {
  tx.one<Found>("""
    select * from {all(member)} found
    where id = coalesce(
      (select vocabulary from {access.aliases(member)} where name = {name}),
      {id_from(first_name: name)})
    """)
}

// Fails with 404 if the team has no such vocabulary.
pub fn find<least>(edit tx: Tx, member: InTeam<least>, name: Str) -> Found {
  error.found(holder_of(edit tx, member, name))
}

pub fn latest_version(edit tx: Tx, researcher: Researcher, id: VocabularyId) -> Int {
  row.required(tx.one<Int>("select latest_version from {all(researcher)} found where id = {id}"))
}

pub fn set_latest_version(edit tx: Tx, researcher: Researcher, id: VocabularyId, number: Int) {
  vocabulary = row_of(access.writable_vocabularies(researcher), id)
  tx.must_change("update {vocabulary} set latest_version = {number}")
}

// ## Handlers

data NewName is Json { name: Name }

// A name has only a few plain characters, so it's safe in a message.
fn name_taken(holder: Found) -> error.Error {
  message = error.any_text("that name belongs to the vocabulary called {holder.vocabulary.name}")
  error.conflict(message, code: "name_taken")
}

fn add_vocabulary(researcher: Researcher, edit tx: Tx, new: NewName) -> Created<Vocabulary> {
  count = row.required(tx.one<Int>("select count(*) from {access.vocabularies(researcher)}"))
  if count >= max_per_team {
    fail error.conflict("the team has too many vocabularies", code: "over_quota")
  }

  // The team is locked, so the name stays free until the commit.
  if holder_of(edit tx, researcher, new.name) is some(holder) { fail name_taken(holder) }

  id = id_from(first_name: new.name)
  Created(row.required(tx.execute_one<Vocabulary>("""
    insert into {access.writable_vocabularies(researcher)} (name) values ({id}) returning *
    """)))
}

fn list_vocabularies(reader: Reader, edit tx: Tx, paging: owned.Wanted<100>) -> Page<Vocabulary> {
  rows: sql.Rows<Vocabulary> = "select name, latest_version from {all(reader)} found"
  tx.page<Vocabulary>(rows, "name", paging.page())
}

fn show_vocabulary(reader: Reader, edit tx: Tx, name: Name) -> Vocabulary {
  find(edit tx, reader, name).vocabulary
}

fn rename(owner: Owner, edit tx: Tx, name: Name, new: NewName) -> Vocabulary {
  Found { id, vocabulary } = find(edit tx, owner, name)
  if new.name == vocabulary.name { return vocabulary }
  if holder_of(edit tx, owner, new.name) is some(holder) and holder.id != id {
    fail name_taken(holder)
  }

  // Jobs and reviewers may be using any of its names, so it keeps them all.
  tx.execute("""
    insert into {access.writable_aliases(owner)} (name, vocabulary) values ({new.name}, {id})
    on conflict (team, name) do nothing
    """)
  renamed = row_of(access.renamable_vocabularies(owner), id)
  tx.must_change("update {renamed} set renamed_to = {new.name}")

  Vocabulary { ..vocabulary, name: new.name }
}
