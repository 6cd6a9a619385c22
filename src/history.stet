// Every merge that a vocabulary has had, with who added it and who retracted it.
import format
import json { Json }
import sql { Row }
import server/db { Page, Tx }
import server/http
import server/owned
import server/verbs { Verbs }
import ./access { Reader }
import ./tokens { Token }
import ./versions
import ./vocabularies { Name }

pub fn add_routes(edit router: http.Router<Text>) {
  router.query("GET /teams/:team/vocabularies/:name/history", list_history)
}

// A none is sent as null here, where an item's other such fields are left out.
data RetractionReview is Row { retraction_approved_by: Text? }
RetractionReview is Json { writes_null = true }

// `position` counts all the merges that were ever added, so unlike a rank, it never changes.
data Item {
  position: Int,
  left: Token,
  right: Token,
  token: Token,
  added_in: Int,
  added_by: Text,
  approved_by: Text?,
  added_at: Moment,
  retracted_in: Int?,
  retracted_by: Text?,
  retracted_at: Moment?,
  review: format.Flat<RetractionReview>,
}

Item is Json

Item is Row {
  left as "left_token"
  right as "right_token"
}

data Filter is http.Query { token: Token? = none, added_in: Int? = none, retracted_in: Int? = none }

fn list_history(
  reader: Reader,
  edit tx: Tx,
  name: Name,
  filter: Filter,
  paging: owned.Wanted<1_000>,
) -> Page<Item> {
  id = vocabularies.find(edit tx, reader, name).id
  published = versions.versions(reader, id)

  // In a plain join, Postgres may read all of the vocabulary's versions for each merge. The `limit`
  // makes it look each one up by its number.
  var rows: sql.Rows<Item> = """
    select position, left_token, right_token, left_token || right_token as token,
      added_in, addition.author as added_by, addition.approved_by,
      addition.published_at as added_at,
      retracted_in, retraction.author as retracted_by, retraction.published_at as retracted_at,
      retraction.approved_by as retraction_approved_by
    from {access.merges(reader)} entry
    cross join lateral (
      select * from {published} version where number = entry.added_in limit 1) addition
    left join lateral (
      select * from {published} version where number = entry.retracted_in limit 1) retraction on true
    where vocabulary = {id}
    """

  if filter.token is some(token) { rows = rows.where("token = {token}") }
  if filter.added_in is some(number) { rows = rows.where("added_in = {number}") }
  if filter.retracted_in is some(number) { rows = rows.where("retracted_in = {number}") }
  tx.page<Item>(rows, "position", paging.page())
}
