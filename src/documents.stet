// Contractors' estimates and bills. Each line is the portion of a document that's for one item, so
// one document can cover several apartments. A line only counts once the landlord approves it.
import error
import format { Flat }
import json { Json }
import sql { Row }
import time
import unicode
import server/db { Page, Tx }
import server/http { Created }
import server/row
import server/row_ids { Id }
import server/verbs { Verbs }
import ./access { Accounts, Documents, Items, Landlord, Lines, User }
import ./calendar
import ./fields { Name, Paging, Remark }
import ./rules/repairs { Kind, Work }
import ./rules/sales_tax { TaxPercent }
import ./rules/units { Amount, Day }

pub fn add_routes(edit router: http.Router<Text>) {
  router.with(http.Options { max_body: fields.max_list_body }, group => {
    group.change("POST /contractors/:id/documents", add_document)
  })

  router.read("GET /documents", list_documents)
  router.query("GET /documents/:id", show_document)
  router.change("PUT /documents/:id/approval", set_approval)
  router.change("DELETE /documents/:id", withdraw)
}

const max_lines_per_contractor = 50_000

// This keeps the largest statement within a request's memory.
const max_approved_lines_per_apartment = 5000

data NewLine {
  item_id: Id<Items>,
  work: Work,
  description: Remark,
  amount: Amount,
  visited_on: Day,
}

type NewLines = List<NewLine> where 1 <= it.size <= 500, "must have 1 to 500 lines"

data NewDocument is Json {
  kind: Kind,
  reference: Name,
  total: Amount,
  tax_percent: TaxPercent?,
  lines: NewLines,
}

data Heading is Json, Row {
  id: Id<Documents>,
  contractor_id: Id<Accounts>,
  kind: Kind,
  reference: Text,
  total: Amount,
  tax_percent: TaxPercent?,
}

data Line is Json, Row {
  id: Id<Lines>,
  item_id: Id<Items>,
  work: Work,
  description: Text,
  amount: Amount,
  tax: Amount?,
  visited_on: Day,
  is_approved: Bool,
}

data Document is Json { heading: Flat<Heading>, lines: List<Line> }
data LineToAdd is Row { document_id: Id<Documents>, line: NewLine, tax: Amount? }

// The landlord may submit one for a contractor who sent it on paper.
fn add_document(user: User, edit tx: Tx, id: Id<Accounts>, new: NewDocument) -> Created<Document> {
  _ = error.found(
    tx.one<Int>("select id from {access.contractors_acted_for(user)} where id = {id}")
  )
  taxes = taxes_within_total(new)
  check_lines(user, edit tx, new)
  check_contractor_quota(user, edit tx, id, new.lines.size)

  document_id = tx.execute_one<Id<Documents>>("""
    insert into {access.documents(user)}
      (contractor_id, kind, reference, reference_key, total, tax_percent)
    values ({id}, {new.kind}, {new.reference}, {unicode.name_key(new.reference)}, {new.total},
      {new.tax_percent})
    on conflict (contractor_id, kind, reference_key) do nothing returning id
    """)
    else fail error.conflict("that {new.kind} was already submitted", code: "duplicate")
  lines = List.filled_by(new.lines.size, at => LineToAdd {
    document_id,
    line: new.lines[at],
    tax: taxes[at],
  })

  _ = tx.insert_all(access.lines(user), lines)
  Created(show_document(user, edit tx, document_id))
}

// Returns each line's tax, or fails if the total doesn't cover the lines and the tax on their sum.
fn taxes_within_total(new: NewDocument) -> List<Amount?> {
  spec amounts_sent = new.lines.map(line => line.amount)
  spec subtotal = amounts_sent.sum(amount => amount.units)

  // A total is refused just when it's less than that.
  claim fails
    == (new.total.units
      < if new.tax_percent is some(rate) {
        sales_tax.billed_cents(amounts_sent, rate)
      } else {
        subtotal
      })

  // The taxes are the ones that the rules worked out, and there are none without a percent.
  claim if succeeds and new.tax_percent is some(rate) {
    result == sales_tax.on_lines(amounts_sent, rate, new.total).map(tax => some(tax))
  }

  claim if succeeds and new.tax_percent is none {
    result.size == new.lines.size and result.all(tax => tax is none)
  }

  amounts = new.lines.map(line => line.amount)
  portions = amounts.sum(amount => amount)
  error.check(portions <= new.total, "the lines add up to more than the total", code: "over_total")

  percent = new.tax_percent else return amounts.map(_ => none)
  error.check(
    sales_tax.least_total(amounts, percent) <= new.total,
    "the lines and their tax add up to more than the total",
    code: "over_total",
  )
  sales_tax.on_lines(amounts, percent, new.total).map(tax => some(tax))
}

fn check_lines(user: User, edit tx: Tx, new: NewDocument) {
  // A mistyped future date could match a later tenant. It may be tomorrow already further east.
  today = calendar.today()
  error.check(
    new.lines.all(line => time.days_between(today, line.visited_on) <= 1),
    "a visited_on is in the future",
  )

  named = new.lines.map(line => line.item_id)
  items = tx.all<Id<Items>>("select id from {access.visible_items(user)} where id = any({named})")
  error.check(named.all(item => items.has(item)), "a line names an item that doesn't exist")
}

fn check_contractor_quota(user: User, edit tx: Tx, contractor_id: Id<Accounts>, added: Size) {
  stored = row.required(tx.one<Int>("""
    select count(*) from {access.lines(user)}
    join {access.documents(user)} on document.id = line.document_id
    where document.contractor_id = {contractor_id}
    """))
  if stored + added > max_lines_per_contractor {
    fail error.conflict(
      "a contractor may have {max_lines_per_contractor} lines",
      code: "over_quota",
    )
  }
}

fn list_documents(user: User, paging: Paging) -> Page<Heading> {
  db.page<Heading>(access.documents(user), "id desc", paging.page())
}

fn show_document(user: User, edit tx: Tx, id: Id<Documents>) -> Document {
  Document {
    heading: Flat(error.found(tx.find<Heading>(access.documents(user), id))),
    lines: tx.all<Line>("select * from {access.lines(user)} where document_id = {id} order by id"),
  }
}

data Approval is Json { line_ids: List<Id<Lines>> }

// Approves exactly these lines of the document, and takes back the approval of its others.
fn set_approval(landlord: Landlord, edit tx: Tx, id: Id<Documents>, approval: Approval) {
  (lines, wanted) = (access.all_lines(landlord), approval.line_ids)
  own = tx.all<Id<Lines>>("select id from {lines} where document_id = {id}")
  if own.is_empty() { fail error.not_found() }
  error.check(Set.of(own).has_all(Set.of(wanted)), "a line isn't one of this document's")
  tx.execute("update {lines} set is_approved = (id = any({wanted})) where document_id = {id}")
  check_approved_quota(landlord, edit tx)
}

fn check_approved_quota(landlord: Landlord, edit tx: Tx) {
  most = max_approved_lines_per_apartment
  full = tx.one<Int>("""
    select item.apartment_id from {access.all_lines(landlord)}
    join {access.all_items(landlord)} on item.id = line.item_id
    where line.is_approved group by item.apartment_id having count(*) > {most} limit 1
    """)
    else return
  fail error.conflict("apartment {full} may have {most} approved lines", code: "over_quota")
}

// A document can't be edited. To correct one, withdraw it and submit it again.
fn withdraw(user: User, edit tx: Tx, id: Id<Documents>) {
  if show_document(user, edit tx, id).lines.any(line => line.is_approved) {
    fail error.conflict("it has lines that the landlord has approved", code: "approved")
  }

  tx.must_change("delete from {access.documents(user)} where id = {id}")
}
