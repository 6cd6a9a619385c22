// Published versions, and their tables as downloads.
import error
import json { Json }
import sql { Row }
import server/db { Page, Tx }
import server/http
import server/owned
import server/verbs { Verbs }
import ./access { Reader }
import ./ledger { table_of }
import ./merges { Merge, first_fault, is_sound }
import ./publishing
import ./table_file { file_of }
import ./vocabularies { Name, VocabularyId }

pub fn add_routes(edit router: http.Router<Text>) {
  // These are the only routes that take a script's key.
  router.with(http.Options { caller_kinds: ["_", "key"] }, group => {
    group.query("GET /teams/:team/vocabularies/:name/versions", list_versions)
    group.query("GET /teams/:team/vocabularies/:name/versions/:number", show_version)
    group.query("GET /teams/:team/vocabularies/:name/versions/:number/merges.csv", download)
  })
}

pub data Version is Json, Row {
  number: Int,
  merge_count: Int,
  added: Int,
  retracted: Int,
  author: Text,
  note: Text,
  proposal: Int?,
  approved_by: Text?,
  published_at: Moment,
}

// Returns a vocabulary's versions, with people's names in place of their ids.
pub fn versions(reader: Reader, id: VocabularyId) -> sql.Rows<Version> {
  """
    select number, merge_count, added, retracted, author.name as author, note, proposal,
      approver.name as approved_by, published_at
    from {access.versions(reader)}
    join {access.people(reader)} author on author.id = version.author
    left join {access.people(reader)} approver on approver.id = version.approved_by
    where vocabulary = {id}
    """
}

fn list_versions(
  reader: Reader,
  edit tx: Tx,
  name: Name,
  paging: owned.Wanted<100>,
) -> Page<Version> {
  id = vocabularies.find(edit tx, reader, name).id
  tx.page<Version>(versions(reader, id), "number", paging.page())
}

fn show_version(reader: Reader, edit tx: Tx, name: Name, number: Int) -> Version {
  find(edit tx, reader, vocabularies.find(edit tx, reader, name).id, number)
}

fn find(edit tx: Tx, reader: Reader, id: VocabularyId, number: Int) -> Version {
  error.found(
    tx.one<Version>("select * from {versions(reader, id)} version where number = {number}")
  )
}

fn download(reader: Reader, edit tx: Tx, name: Name, number: Int) -> http.Response {
  // The body is the table of the version that was asked for, and that table keeps the rules.
  claim if succeeds {
    any publishing.entries<0>(_, _, loaded, loaded_version) returned entries {
      (any vocabularies.find<0>(_, _, sought) returned found {
        sought == name and found.id == loaded
      })
        and loaded_version == number
        and result.bytes() is some(body)
        and body == file_of(table_of(entries, number))
        and is_sound(table_of(entries, number))
    }
  }

  id = vocabularies.find(edit tx, reader, name).id
  version = find(edit tx, reader, id, number)
  pinned = ledger.table_at(publishing.entries(edit tx, reader, id, number), number)
  if not version.could_have(pinned) {
    fail error.other("a published version's stored merges are damaged")
  }

  table_file.download("{name}-v{number}.csv", pinned)
}

// Only another program could have saved a table that fails this.
fn Version.could_have(self, table: [Merge]) -> Bool {
  claim result == (table.size == @merge_count and is_sound(table))

  table.size == @merge_count and first_fault(table) is none
}
