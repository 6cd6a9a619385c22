// Every merge that a vocabulary has had, with who added it and who retracted it.
import format
import json { Json }
import sql { Row }
import server/db { Page, Tx }
import server/http
import server/owned
import server/verbs { Verbs }
import ./access { Merges, Reader }
import ./bookkeeping { Placed }
import ./ledger { Entry }
import ./tokens { Token }
import ./versions
import ./vocabularies { Name, VocabularyId }

pub fn add_routes(edit router: http.Router<Text>) {
  router.query("GET /teams/:team/vocabularies/:name/history", list_history)
}

// A none is sent as null here, where an item's other such fields are left out.
data RetractionReview { retraction_approved_by: Text? }
RetractionReview is Json { writes_null = true }

// `position` counts all the merges that were ever added, so unlike a rank, it never changes.
data Item {
  position: Int,
  left: Token,
  right: Token,
  token: Token,
  added_in: Int,
  added_by: Text,
  approved_by: Text?,
  added_at: Moment,
  retracted_in: Int?,
  retracted_by: Text?,
  retracted_at: Moment?,
  review: format.Flat<RetractionReview>,
}

Item is Json

data Filter is http.Query { token: Token? = none, added_in: Int? = none, retracted_in: Int? = none }

fn list_history(
  reader: Reader,
  edit tx: Tx,
  name: Name,
  filter: Filter,
  paging: owned.Wanted<1_000>,
) -> Page<Item> {
  id = vocabularies.find(edit tx, reader, name).id
  wanted = paging.page()
  var rows = merges_to_search(edit tx, reader, id, filter, wanted.limit)
  if filter.token is some(token) { rows = rows.where("left_token || right_token = {token}") }
  if filter.added_in is some(number) { rows = rows.where("added_in = {number}") }
  if filter.retracted_in is some(number) { rows = rows.where("retracted_in = {number}") }
  page = tx.page<Placed>(rows, "position", wanted)

  credits = credits_for(edit tx, reader, id, page.items)
  Page { items: page.items.map(placed => Item.of(placed, credits)), next: page.next }
}

// ## Finding the merges
// Postgres plans by statistics, which miss a recent version and mix up all the teams'. Left to
// itself, it may read and sort a whole version for each page. So the plan is chosen here, by the
// counts that each version has.

// Sorting a version again for each of this many pages costs less than listing it.
const max_sorted_pages = 4

// The merges that one version added, or that it retracted.
data Part { size: Int, merges: sql.Rows<Merges> }

// Returns merges that include all those that the filter asks for.
fn merges_to_search(
  edit tx: Tx,
  reader: Reader,
  id: VocabularyId,
  filter: Filter,
  page_size: Int,
) -> sql.Rows<Placed> {
  merges = access.merges(reader).where("vocabulary = {id}")
  published = access.versions(reader).where("vocabulary = {id}")
  var parts = List<Part>()
  if filter.added_in is some(number) {
    size = tx.one<Int>("select added from {published} where number = {number}") else 0
    parts.push(Part { size, merges: merges.where("added_in = {number}") })
  }

  if filter.retracted_in is some(number) {
    size = tx.one<Int>("select retracted from {published} where number = {number}") else 0
    parts.push(Part { size, merges: merges.where("retracted_in = {number}") })
  }

  // The `offset` hides the page's order, so a small part is found by its version and then sorted.
  if parts.min_by(part => part.size) is some(part) and part.size <= max_sorted_pages * page_size {
    return "select * from {part.merges} offset 0"
  }

  // With no sorting, each page goes on along the primary key from where the last one stopped.
  _ = tx.one<Text>("select set_config('enable_sort', 'off', true)")
  "select * from {merges}"
}

// ## Naming their people

data Credited is Row { number: Int, author: Text, approved_by: Text?, published_at: Moment }

// Returns the versions that added or retracted these merges, by number.
fn credits_for(
  edit tx: Tx,
  reader: Reader,
  id: VocabularyId,
  rows: [Placed],
) -> Map<Int, Credited> {
  var numbers = Set.of(rows.map(row => row.entry.added_in))
  numbers.extend(rows.filter_map(row => row.entry.retracted_in))

  // In a plain join, Postgres may read all of the vocabulary's versions. The `limit` makes it look
  // each one up by its number.
  found = tx.all<Credited>("""
    select credited.* from unnest({numbers.keys()}::bigint[]) as sought (wanted)
    cross join lateral (
      select * from {versions.versions(reader, id)} version where number = sought.wanted limit 1) credited
    """)
  Map.of(found, version => (version.number, version))
}

fn Item.of(placed: Placed, credits: Map<Int, Credited>) -> Item {
  Entry { merge, added_in, retracted_in } = placed.entry
  addition = credits.get(added_in) else panic("a merge's versions are in the database")
  retraction: Credited? = retracted_in.map(number => {
    credits.get(number) else panic("a merge's versions are in the database")
  })

  Item {
    position: placed.position,
    left: merge.left,
    right: merge.right,
    token: merge.token(),
    added_in,
    added_by: addition.author,
    approved_by: addition.approved_by,
    added_at: addition.published_at,
    retracted_in,
    retracted_by: retraction?.author,
    retracted_at: retraction?.published_at,
    review: format.Flat(RetractionReview { retraction_approved_by: retraction?.approved_by }),
  }
}
