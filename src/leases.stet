// Who rented which apartment, for what deposit, and when they left.
import error
import format { Flat }
import json { Json }
import sql { Row }
import server/db { Page, Tx }
import server/http { Created }
import server/row
import server/row_ids { Id }
import server/verbs { Verbs }
import ./access { Accounts, Apartments, Landlord, Leases, User }
import ./accounts
import ./apartments { Apartment }
import ./fields { Paging }
import ./rules/terms { Terms }

pub fn add_routes(edit router: http.Router<Text>) {
  router.change("POST /leases", add_lease)
  router.read("GET /leases", list_leases)
  router.query("GET /leases/:id", find)
  router.change("PATCH /leases/:id", change_terms)
  router.change("DELETE /leases/:id", remove_lease)
}

data NewLease is Json { apartment_id: Id<Apartments>, tenant_id: Id<Accounts>, terms: Flat<Terms> }

pub data Lease is Json, Row {
  id: Id<Leases>,
  apartment_id: Id<Apartments>,
  tenant_id: Id<Accounts>,
  terms: Flat<Terms>,
}

fn check_dates(terms: Terms) {
  moved_out_on = terms.moved_out_on else return
  error.check(moved_out_on > terms.starts_on, "moved_out_on must be after starts_on")
}

// The database refuses an overlap too, but can't tell the landlord what to do about it.
fn check_vacant(edit tx: Tx, others: sql.Rows<Leases>, apartment_id: Id<Apartments>, terms: Terms) {
  other = tx.one<Int>("""
    select id from {others} where apartment_id = {apartment_id}
      and daterange(starts_on, moved_out_on) && daterange({terms.starts_on}, {terms.moved_out_on})
    order by id limit 1
    """)
    else return
  fail error.conflict("that overlaps lease {other}, so check its move-out date", code: "overlap")
}

fn add_lease(landlord: Landlord, edit tx: Tx, new: NewLease) -> Created<Lease> {
  terms = new.terms.value
  check_dates(terms)
  accounts.check_role(landlord, edit tx, new.tenant_id, :tenant)
  apartment = tx.find<Apartment>(access.all_apartments(landlord), new.apartment_id)
  error.check(apartment is not none, "no apartment has that id")
  check_vacant(edit tx, access.all_leases(landlord).read_only(), new.apartment_id, terms)

  Created(row.required(tx.execute_one<Lease>("""
    insert into {access.all_leases(landlord)}
      (apartment_id, tenant_id, starts_on, moved_out_on, deposit, days_to_settle)
    values ({new.apartment_id}, {new.tenant_id}, {terms.starts_on}, {terms.moved_out_on},
      {terms.deposit}, {terms.days_to_settle})
    returning *
    """)))
}

fn list_leases(user: User, paging: Paging) -> Page<Lease> {
  db.page<Lease>(access.visible_leases(user), "id", paging.page())
}

// Someone else's lease gets 404, as if it didn't exist.
pub fn find(user: User, edit tx: Tx, id: Id<Leases>) -> Lease {
  error.found(tx.find<Lease>(access.visible_leases(user), id))
}

// Records the move-out, or corrects a mistake.
fn change_terms(
  landlord: Landlord,
  edit tx: Tx,
  id: Id<Leases>,
  patch: http.Patch<Terms>,
) -> Lease {
  before = error.found(tx.find<Lease>(access.all_leases(landlord), id))
  terms = patch.applied_to(before.terms.value)
  check_dates(terms)
  others = access.all_leases(landlord).where("id <> {id}").read_only()
  check_vacant(edit tx, others, before.apartment_id, terms)

  after = Lease { ..before, terms: Flat(terms) }
  tx.save(access.all_leases(landlord), before, after)
  after
}

// This is for a lease that was entered by mistake. Foreign keys protect one that has records.
fn remove_lease(landlord: Landlord, edit tx: Tx, id: Id<Leases>) {
  tx.must_change("delete from {access.all_leases(landlord)} where id = {id}")
}
