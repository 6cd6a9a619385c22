// A proposal is a list of merges that waits for a review.
import error
import format
import json { Json }
import sql { Row }
import server/db { Page, Tx }
import server/http { Created }
import server/owned
import server/row
import server/verbs { Verbs }
import ./access { InTeam, Reader, Researcher }
import ./ledger { Ledger }
import ./merges { Fault, Merge }
import ./publishing { Credit, Published }
import ./tokens
import ./vocabularies { Name, Note }

pub fn add_routes(edit router: http.Router<Text>) {
  // One proposal may bring a whole tokenizer. It's read during one of its team's turns, so it can't
  // take forever.
  router.with(http.Options { max_body: 16 << 20, body_timeout: 2m }, group => {
    group.change("POST /teams/:team/vocabularies/:name/proposals", propose)
  })

  router.query("GET /teams/:team/vocabularies/:name/proposals", list_proposals)
  router.query("GET /teams/:team/vocabularies/:name/proposals/:number", show_proposal)
  router.change("POST /teams/:team/vocabularies/:name/proposals/:number/approve", approve)
  router.change("POST /teams/:team/vocabularies/:name/proposals/:number/reject", reject)
}

const max_open = 100

type Status = open | approved | rejected
Status is Json
Status is Row

// ## Proposing

type SomeMerges = List<Merge> where not it.is_empty(), "can't be empty"
data NewProposal is Json { merges: SomeMerges, note: Note = "" }
data Proposed is Json, Row { number: Int, status: Status }

fn propose(researcher: Researcher, edit tx: Tx, name: Name, new: NewProposal) -> Created<Proposed> {
  if new.merges.find_where(merge => merge.token().bytes.size > tokens.max_bytes) is some(at) {
    fail error.with_field(
      error.bad_request("makes a token of over 1024 bytes", code: "token_too_long"),
      "merges[{at}]",
    )
  }

  // This is checked again at approval, since other versions may be published before then.
  ledger = publishing.load(edit tx, researcher, name)
  publishing.require_room(ledger, [], new.merges)
  if ledger.fault_with([], new.merges) is some(fault) { fail refusal(fault, ledger, new.merges) }

  earlier = access.proposals(researcher).where("vocabulary = {name}")
  open_count =
    row.required(tx.one<Int>("select count(*) from {earlier} where status = {Status.open}"))
  if open_count >= max_open {
    fail error.conflict("too many proposals are open", code: "over_quota")
  }

  number = row.required(tx.one<Int>("select coalesce(max(number), 0) + 1 from {earlier}"))
  tx.execute("""
    insert into {access.writable_proposals(researcher)}
      (vocabulary, number, merges, merge_count, note, proposed_by, status)
    values ({name}, {number}, {json.AsText(new.merges)}, {new.merges.size}, {new.note},
      {researcher.caller.id}, {Status.open})
    """)
  Created(Proposed { number, status: :open })
}

// ## Reading

data Summary is Json, Row {
  number: Int,
  status: Status,
  merge_count: Int,
  note: Text,
  proposed_by: Text,
  proposed_at: Moment,
  reviewed_by: Text?,
  reviewed_at: Moment?,
  review_note: Text?,
}

fn summaries(reader: Reader, name: Name) -> sql.Rows<Summary> {
  """
    select number, status, merge_count, note, proposer.name as proposed_by, proposed_at,
      reviewer.name as reviewed_by, reviewed_at, review_note
    from {access.proposals(reader)}
    join {access.people(reader)} proposer on proposer.id = proposal.proposed_by
    left join {access.people(reader)} reviewer on reviewer.id = proposal.reviewed_by
    where vocabulary = {name}
    """
}

data Filter is http.Query { status: Status? = none }

fn list_proposals(
  reader: Reader,
  edit tx: Tx,
  name: Name,
  filter: Filter,
  paging: owned.Wanted<100>,
) -> Page<Summary> {
  _ = vocabularies.find(edit tx, reader, name)
  var rows = summaries(reader, name)
  if filter.status is some(status) { rows = rows.where("status = {status}") }
  tx.page<Summary>(rows, "number", paging.page())
}

data Proposal is Json { summary: format.Flat<Summary>, merges: List<Merge> }

fn show_proposal(reader: Reader, edit tx: Tx, name: Name, number: Int) -> Proposal {
  summary = error.found(
    tx.one<Summary>("select * from {summaries(reader, name)} proposal where number = {number}")
  )
  Proposal { summary: format.Flat(summary), merges: merges_in(edit tx, reader, name, number) }
}

fn merges_in<least>(edit tx: Tx, member: InTeam<least>, name: Name, number: Int) -> List<Merge> {
  proposal = access.proposals(member).where("vocabulary = {name} and number = {number}")
  row.required(tx.one<json.AsText<List<Merge>>>("select merges from {proposal}")).value
}

// ## Reviewing

data Review is Json { note: Note = "" }

// Publishes the next version, in which the proposal's merges take the next ranks.
fn approve(
  researcher: Researcher,
  edit tx: Tx,
  name: Name,
  number: Int,
  review: Review,
) -> Created<Published> {
  origin = close(edit tx, researcher, name, number, :approved, review)
  added = merges_in(edit tx, researcher, name, number)
  credit = Credit {
    author: origin.proposed_by,
    note: origin.note,
    proposal: number,
    approved_by: researcher.caller.id,
  }

  Created(publishing.publish(edit tx, researcher, name, credit, ledger => {
    publishing.require_room(ledger, [], added)
    ledger.replace([], added) catch Fault(fault) { fail refusal(fault, ledger, added) }
  }))
}

// The error's field says which of the proposal's merges is at fault.
fn refusal(fault: Fault, ledger: Ledger, added: [Merge]) -> error.Error {
  at = fault.rank - ledger.merge_count()
  match fault.problem {
    :duplicate_token => error.with_field(
      error.conflict("makes a token that a lower rank makes", code: "duplicate_token"),
      "merges[{at}]",
    )
    :unknown_input => error.with_field(
      error.conflict("isn't a base byte, and no lower rank makes it", code: "unknown_input"),
      "merges[{at}].{if added[at].left == fault.token { "left" } else { "right" }}",
    )
  }
}

fn reject(researcher: Researcher, edit tx: Tx, name: Name, number: Int, review: Review) {
  _ = close(edit tx, researcher, name, number, :rejected, review)
}

data Origin is Row { status: Status, proposed_by: Text, note: Text }

// Records a proposal's only review.
fn close(
  edit tx: Tx,
  researcher: Researcher,
  name: Name,
  number: Int,
  outcome: Status,
  review: Review,
) -> Origin {
  proposal =
    access.writable_proposals(researcher).where("vocabulary = {name} and number = {number}")
  origin = error.found(tx.one<Origin>("select status, proposed_by, note from {proposal}"))
  if origin.status is not :open {
    fail error.conflict("that proposal has been reviewed", code: "already_reviewed")
  }

  tx.must_change("""
    update {proposal}
    set status = {outcome}, reviewed_by = {researcher.caller.id}, reviewed_at = now(),
      review_note = {review.note}
    """)
  origin
}
