// The landlord and the tenant record the condition of items. Records are only ever added.
import error
import json { Json }
import server/db { Page, Tx }
import server/http { Created }
import server/row
import server/row_ids { Id }
import server/verbs { Verbs }
import ./access { Items, Leases, User }
import ./calendar
import ./fields { Paging, Remark }
import ./leases { Lease }
import ./rules/damage { Condition, Finding, Party, Stage }

pub fn add_routes(edit router: http.Router<Text>) {
  // An inspection may have a note on each of an apartment's items.
  router.with(http.Options { max_body: fields.max_list_body }, group => {
    group.change("POST /leases/:id/inspections", add_inspection)
  })

  router.query("GET /leases/:id/findings", list_findings)
}

// Each party has their own quota on a lease, so neither can use up the other's.
const max_findings_per_party = 2000

data NewFinding { item_id: Id<Items>, condition: Condition, note: Remark = "" }
type NewFindings = List<NewFinding> where not it.is_empty(), "can't be empty"
data NewInspection is Json { stage: Stage, findings: NewFindings }
data Inspection is Json { findings: List<Finding> }

fn add_inspection(
  user: User,
  edit tx: Tx,
  id: Id<Leases>,
  new: NewInspection,
) -> Created<Inspection> {
  lease = leases.find(user, edit tx, id)
  check_items(user, edit tx, lease, new.findings)

  (rows, party) = (access.findings(user), user.party())
  earlier = tx.all<Finding>("select * from {rows} where lease_id = {id} order by id")
  if earlier.count(finding => finding.party == party) + new.findings.size > max_findings_per_party {
    fail error.conflict("you may record {max_findings_per_party} findings", code: "over_quota")
  }

  if party == :tenant and new.stage == :move_in { check_in_time(lease, earlier, new.findings) }

  var findings = List<Finding>()
  for finding in new.findings {
    findings.push(row.required(tx.execute_one<Finding>("""
      insert into {rows} (lease_id, item_id, stage, party, condition, note)
      values ({id}, {finding.item_id}, {new.stage}, {party}, {finding.condition}, {finding.note})
      returning *
      """)))
  }

  Created(Inspection { findings })
}

fn check_items(user: User, edit tx: Tx, lease: Lease, findings: [NewFinding]) {
  items = Set.of(
    tx.all<Id<Items>>(
      "select id from {access.visible_items(user)} where apartment_id = {lease.apartment_id}"
    )
  )
  named = Set.of(findings.map(finding => finding.item_id))
  error.check(items.has_all(named), "a finding names an item that isn't in this apartment")
  error.check(named.size == findings.size, "two findings name the same item")
}

fn check_in_time(lease: Lease, earlier: [Finding], findings: [NewFinding]) {
  (starts_on, today) = (lease.terms.value.starts_on, calendar.today())
  for finding in findings {
    if not damage.is_move_in_open(
      earlier,
      finding.item_id,
      starts_on,
      today,
      calendar.time_zone(),
    ) {
      fail error.conflict(
        "it's too late to add to item {finding.item_id.value}'s move-in record",
        code: "move_in_closed",
      )
    }
  }
}

fn list_findings(user: User, edit tx: Tx, id: Id<Leases>, paging: Paging) -> Page<Finding> {
  _ = leases.find(user, edit tx, id)
  tx.page<Finding>(access.findings(user).where("lease_id = {id}"), "id", paging.page())
}
