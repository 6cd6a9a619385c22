// A proposal has merges to retract and merges to add, and waits for a review.
import error
import format
import json { Json }
import sql { Row }
import server/db { Page, Tx }
import server/http { Created }
import server/owned
import server/row
import server/verbs { Verbs }
import ./access { InTeam, Reader, Researcher }
import ./bookkeeping { Published }
import ./ledger { Refusal }
import ./merges { LostMerge, Merge }
import ./proposal_rules
import ./publishing { Credit }
import ./retraction_replies { HasDependents, Outcome, ShownMerge, no_such_merge }
import ./tokens { Token }
import ./uploads
import ./vocabularies { Name, Note, VocabularyId }

pub fn add_routes(edit router: http.Router<Text>) {
  // One proposal may bring a whole tokenizer, so its POST is the route in src/uploads.stet.
  uploads.add_route(edit router, propose)

  router.query("GET /teams/:team/vocabularies/:name/proposals", list_proposals)
  router.query("GET /teams/:team/vocabularies/:name/proposals/:number", show_proposal)
  router.change("POST /teams/:team/vocabularies/:name/proposals/:number/approve", approve)
  router.change("POST /teams/:team/vocabularies/:name/proposals/:number/reject", reject)
}

const max_open = 100

type Status = open | approved | rejected
Status is Json
Status is Row

// ## Proposing

data NewProposal is Json {
  merges: List<Merge> = [],
  retract: List<Token> = [],
  with_dependents: Bool = false,
  note: Note = "",
}

data Proposed is Json, Row { number: Int, status: Status }

fn propose(researcher: Researcher, edit tx: Tx, name: Name, new: NewProposal) -> Outcome<Proposed> {
  new.require_well_formed()
  id = vocabularies.find(edit tx, researcher, name).id
  ledger = publishing.load(edit tx, researcher, id)
  retracts = ledger.plan_retraction(new.retract, new.with_dependents) catch Refusal(refusal) {
    match refusal {
      :not_in_table(at) => fail error.with_field(no_such_merge(), "retract[{at}]")
      :has_dependents(listed) => return :refused(HasDependents.of(ledger.latest, listed))
    }
  }

  proposal_rules.require_fit(ledger, retracts.map(each => each.merge), new.merges)
  require_place_among_open(edit tx, researcher, id)

  based_on: Int? = if retracts.is_empty() { none } else { ledger.latest }
  :created(save(edit tx, researcher, id, new, retracts, based_on))
}

fn NewProposal.require_well_formed(self) {
  if @merges.is_empty() and @retract.is_empty() {
    fail error.with_field(error.bad_request("can't be empty, unless retract has a token"), "merges")
  }

  if @merges.find_where(merge => merge.token().bytes.size > tokens.max_bytes) is some(at) {
    fail error.with_field(
      error.bad_request("makes a token of over 1024 bytes", code: "token_too_long"),
      "merges[{at}]",
    )
  }
}

fn require_place_among_open(edit tx: Tx, researcher: Researcher, id: VocabularyId) {
  open = access.proposals(researcher).where("vocabulary = {id} and status = {Status.open}")
  if row.required(tx.one<Int>("select count(*) from {open}")) >= max_open {
    fail error.conflict("too many proposals are open", code: "over_quota")
  }
}

// Saves an open proposal, under its vocabulary's next number.
fn save(
  edit tx: Tx,
  researcher: Researcher,
  id: VocabularyId,
  new: NewProposal,
  take retracts: List<LostMerge>,
  based_on: Int?,
) -> Proposed {
  earlier = access.proposals(researcher).where("vocabulary = {id}")
  number = row.required(tx.one<Int>("select coalesce(max(number), 0) + 1 from {earlier}"))
  tx.execute("""
    insert into {access.writable_proposals(researcher)}
      (vocabulary, number, merges, merge_count, retracts, retract_count, based_on, note,
        proposed_by, status)
    values ({id}, {number}, {json.AsText(new.merges)}, {new.merges.size},
      {json.AsText(retracts)}, {retracts.size}, {based_on}, {new.note},
      {researcher.caller.id}, {Status.open})
    """)
  Proposed { number, status: :open }
}

// ## Reading

// A `based_on` that's none is sent as null, where the summary's other such fields are left out.
data Basis is Row { based_on: Int? }
Basis is Json { writes_null = true }

data Summary is Json, Row {
  number: Int,
  status: Status,
  merge_count: Int,
  retract_count: Int,
  basis: format.Flat<Basis>,
  note: Text,
  proposed_by: Text,
  proposed_at: Moment,
  reviewed_by: Text?,
  reviewed_at: Moment?,
  review_note: Text?,
}

fn summaries(reader: Reader, id: VocabularyId) -> sql.Rows<Summary> {
  """
    select number, status, merge_count, retract_count, based_on, note,
      proposer.name as proposed_by, proposed_at,
      reviewer.name as reviewed_by, reviewed_at, review_note
    from {access.proposals(reader)}
    join {access.people(reader)} proposer on proposer.id = proposal.proposed_by
    left join {access.people(reader)} reviewer on reviewer.id = proposal.reviewed_by
    where vocabulary = {id}
    """
}

data Filter is http.Query { status: Status? = none }

fn list_proposals(
  reader: Reader,
  edit tx: Tx,
  name: Name,
  filter: Filter,
  paging: owned.Wanted<100>,
) -> Page<Summary> {
  id = vocabularies.find(edit tx, reader, name).id
  var rows = summaries(reader, id)
  if filter.status is some(status) { rows = rows.where("status = {status}") }
  tx.page<Summary>(rows, "number", paging.page())
}

// A merge that the proposal takes out, and whether its proposer named it.
data ShownLoss is Json { merge: format.Flat<ShownMerge>, named: Bool }

fn ShownLoss.of(lost: LostMerge) -> ShownLoss {
  ShownLoss { merge: format.Flat(ShownMerge.of(lost)), named: lost.is_named }
}

data Proposal is Json {
  summary: format.Flat<Summary>,
  merges: List<Merge>,
  retracts: List<ShownLoss>,
}

fn show_proposal(reader: Reader, edit tx: Tx, name: Name, number: Int) -> Proposal {
  id = vocabularies.find(edit tx, reader, name).id
  summary = error.found(
    tx.one<Summary>("select * from {summaries(reader, id)} proposal where number = {number}")
  )
  Contents { merges, retracts, .. } = contents_of(edit tx, reader, id, number)
  Proposal {
    summary: format.Flat(summary),
    merges: merges.value,
    retracts: retracts.value.map(ShownLoss.of),
  }
}

// What a reviewer is shown, and an approval carries out.
data Contents is Row {
  merges: json.AsText<List<Merge>>,
  retracts: json.AsText<List<LostMerge>>,
  based_on: Int?,
}

fn contents_of<least>(
  edit tx: Tx,
  member: InTeam<least>,
  id: VocabularyId,
  number: Int,
) -> Contents {
  proposal = access.proposals(member).where("vocabulary = {id} and number = {number}")
  row.required(tx.one<Contents>("select merges, retracts, based_on from {proposal}"))
}

// ## Reviewing

data Review is Json { note: Note = "" }

// Publishes the next version, without the merges that the proposal retracts and with its new ones.
fn approve(
  researcher: Researcher,
  edit tx: Tx,
  name: Name,
  number: Int,
  review: Review,
) -> Created<Published> {
  id = vocabularies.find(edit tx, researcher, name).id
  origin = close(edit tx, researcher, id, number, :approved, review)
  contents = contents_of(edit tx, researcher, id, number)
  retracted = contents.retracts.value.map(each => each.merge)
  credit = Credit {
    author: origin.proposed_by,
    note: origin.note,
    proposal: number,
    approved_by: researcher.caller.id,
  }

  Created(publishing.publish(edit tx, researcher, id, credit, ledger => {
    proposal_rules.carry_out(edit ledger, contents.based_on, retracted, contents.merges.value)
  }))
}

fn reject(researcher: Researcher, edit tx: Tx, name: Name, number: Int, review: Review) {
  id = vocabularies.find(edit tx, researcher, name).id
  _ = close(edit tx, researcher, id, number, :rejected, review)
}

data Origin is Row { status: Status, proposed_by: Text, note: Text }

// Records a proposal's only review.
fn close(
  edit tx: Tx,
  researcher: Researcher,
  id: VocabularyId,
  number: Int,
  outcome: Status,
  review: Review,
) -> Origin {
  proposal = access.writable_proposals(researcher).where("vocabulary = {id} and number = {number}")
  origin = error.found(tx.one<Origin>("select status, proposed_by, note from {proposal}"))
  if origin.status is not :open {
    fail error.conflict("that proposal has been reviewed", code: "already_reviewed")
  }

  tx.must_change("""
    update {proposal}
    set status = {outcome}, reviewed_by = {researcher.caller.id}, reviewed_at = now(),
      review_note = {review.note}
    """)
  origin
}
