// Compares the server with a plain model of NOTES.md, over generated histories. The proofs stop at
// the SQL that loads a lease's records and matches its lines, and this covers that. The model
// mustn't call anything in src/rules/.
import json { Json }
import keys
import time { Date }
import server/scenarios { move_clock }
import ./rules/damage { Condition, Party, Stage }
import ./rules/repairs { Kind }
import ./rules/units { Usd }
import ./scene { Home, Person, inspect, install, landlord, move_out, submit, with_server }

with scenarios
with Keys, keys.KeyChecks = scene.fake_keys()

// Bo follows Ann in one apartment, from February 20, and Di lives next door.
type Tenant = ann | bo | di
type Thing = carpet | door
type Fitter = cy | ed
type February = Int where 18 <= it <= 23  // So few days that they often tie.
type Cents = Int where 0 <= it <= 300_000
type Tax = Int where 0 <= it <= 30_000  // In thousandths of a percent.
type Months = Int where 1 <= it <= 96
type Days = Int where 1 <= it <= 6

type Action =
  | inspect(Tenant, Thing, Stage, Party, Condition, February)
  | move_out(Tenant, February, Days)
  | install(Tenant, Thing, February, Months)
  | install_month_early(Tenant, Thing, February, Months)
  | correct_carpet_life(Tenant, Months)
  | forget_age(Tenant, Thing)
  | submit(Tenant, Thing, Fitter, Kind, February, Cents, Tax?)
  | submit_month_early(Tenant, Thing, Fitter, Kind, February)
  | toggle_approval(u8)
  | settle(Tenant, Bool, Bool)
  | hold(Tenant, Bool, Bool)
  | settle_final(Tenant, Bool, Bool)

type Actions = List<Action> where it.size <= 12

// Days count from the start of February, so 0 is January 31.
fn date(year: Int, day: Int) -> Date {
  Date.parse("{year}-01-31")?.plus_days(day) else panic("it's within the calendar")
}

fn dollars(cents: Int) -> Usd { Usd(cents).div(100, :down) }

fn as_percent(rate: Tax) -> scene.Percent { scene.Percent(rate).div(1000, :down) }

// ## What's compared: the parts of a statement's JSON that say who pays what

data WithId { id: Int }
data Priced { id: Int, amount: Usd, tax: Usd? }
data Share { line: Priced, tenant_share: Usd }
data Entry { item: WithId, bills: List<Share> }
data Unbilled { estimate: Share }
data Sums { deductions: Usd, refund: Usd, balance_owed: Usd }
data Split { held: Usd, paid_now: Usd }

data Summary is Json {
  totals: Sums,
  items: List<Entry>,
  estimates_needing_bill: List<Unbilled>,
  unpriced_damage: List<WithId>,
  hold: Split? = none,
}

data FinalEntry { item: WithId, limit: Usd, bills: List<Share> }
data Final is Json { totals: Sums, items: List<FinalEntry>, estimates_needing_bill: List<Unbilled> }

// And what the landlord alone is told, in /deadlines.
data LooseEnd { item: WithId, reason: Text }

data Due {
  lease_id: Int,
  stage: Text,
  estimates_needing_bill: List<Unbilled>,
  loose_ends: List<LooseEnd>,
}

data Deadlines is Json { items: List<Due> }

// ## The model

data Record { item: Int, stage: Stage, party: Party, condition: Condition, day: Int }

// An item with a held estimate, and the fraction of its cost that the first statement showed.
data Held { item: Int, part: Int, whole: Int, estimates: List<Line> }

data Lease {
  home: Home,
  starts_on: Date = date(2025, 29),
  left: Int = 0,
  days: Int = 0,
  records: List<Record> = [],
  settled: Summary? = none,
  held: List<Held> = [],
  final: Final? = none,
}

data Fitted { item: Int, on: Date, months: Int }

// Each line is on a document of its own, so they have the same id.
data Line {
  id: Int,
  item: Int,
  by: Fitter,
  kind: Kind,
  day: Int,
  cents: Int,
  tax: Int?,
  is_approved: Bool,
}

data World {
  fitters: List<Person>,
  leases: List<Lease>,
  fitted: List<Fitted>,
  lines: List<Line> = [],
}

fn tax_on(cents: Int, tax: Tax) -> Int {
  exact = cents * tax
  exact / 100_000 + if exact % 100_000 >= 50_000 { 1 } else { 0 }
}

fn Line.share(self, part: Int, whole: Int) -> Share {
  Share {
    line: Priced { id: @id, amount: dollars(@cents), tax: @tax.map(cents => dollars(cents)) },
    tenant_share: dollars((@cents + (@tax else 0)) * part / whole),
  }
}

// Whether an estimate still needs a bill, given those for its item.
fn Line.awaits(self, bills: [Line]) -> Bool {
  bills.filter(bill => bill.by == @by and bill.day >= @day).sum(bill => bill.cents) <= @cents / 2
}

fn Lease.item(self, thing: Thing) -> Int {
  if thing == :carpet { @home.carpet } else { @home.door }
}

fn Lease.has_new_damage(self, item: Int) -> Bool {
  before = @records.filter(each => each.item == item and each.stage == :move_in)
  after = @records.filter(each => each.item == item and each.stage == :move_out)
  counted = after.last_where(each => each.party == :landlord) else after.last() else return false
  not before.is_empty()
    and before.all(each => each.condition is :good | :worn)
    and counted.condition is :damaged | :destroyed
}

// The last installation before any that are the landlord's replacements.
fn World.aged_from(self, lease: Lease, item: Int) -> Fitted? {
  last_day = max(lease.starts_on, date(2027, lease.left - 31))
  @fitted.filter(each => each.item == item and each.on <= last_day).max_by(each => each.on)
}

// The fraction of a cost that the tenant pays for an item.
fn World.fraction(self, lease: Lease, item: Int) -> (Int, Int) {
  left = date(2027, lease.left)
  fitted = @aged_from(lease, item) else return (0, 1)
  end = fitted.on.plus_months(fitted.months) else panic("it's within the calendar")
  if end <= left or not lease.has_new_damage(item) { return (0, 1) }
  (time.days_between(left, end), time.days_between(fitted.on, end))
}

fn World.is_paid(self, line: Line) -> Bool {
  first = @leases.filter_map(lease => lease.settled).flat_map(each => each.items)
  final = @leases.filter_map(lease => lease.final).flat_map(each => each.items)
  (first.flat_map(entry => entry.bills) + final.flat_map(entry => entry.bills)).any(
    bill => bill.line.id == line.id and bill.tenant_share > 0
  )
}

// Whether a later tenant was seen to get the item sound, between the move-out and the work.
fn World.was_mended(self, line: Line, lease: Lease) -> Bool {
  @leases.filter(each => each.left > lease.left).any(later => {
    records = later.records.filter(each => each.item == line.item and each.stage == :move_in)
    records.any(each => each.condition is :good | :worn and lease.left <= each.day < line.day)
      and records.all(each => each.party == :tenant or each.condition is :good | :worn)
  })
}

// Whether a line is an estimate from a lease's last days.
fn Lease.is_priced_by(self, line: Line) -> Bool {
  line.kind == :estimate and 0 <= @left - line.day <= 30 and @starts_on <= date(2027, line.day)
}

fn World.belongs_to(self, line: Line, lease: Lease) -> Bool {
  ending =
    @leases.filter(each => each.home.apartment == lease.home.apartment and each.is_priced_by(line))
  if ending.min_by(each => each.left) is some(first) { return first.home.lease == lease.home.lease }

  ended =
    @leases.filter(each => each.home.apartment == lease.home.apartment and each.left <= line.day)
  not @is_paid(line)
    and not @was_mended(line, lease)
    and ended.max_by(each => each.left)?.home.lease == lease.home.lease
}

fn World.summary(self, lease: Lease) -> Summary {
  if lease.settled is some(settled) { return settled }

  var items = List<Entry>(), unbilled = List<Unbilled>(), unpriced = List<WithId>()
  for item in [lease.home.carpet, lease.home.door, lease.home.blinds] {
    (part, whole) = @fraction(lease, item)
    lines =
      @lines.filter(line => line.item == item and line.is_approved and @belongs_to(line, lease))
    bills = lines.filter(line => line.kind == :bill)
    var shares = List<Share>()
    for line in lines {
      share = line.share(part, whole)
      if line.kind == :bill {
        shares.push(share)
      } else if part > 0 and line.awaits(bills) {
        unbilled.push(Unbilled { estimate: share })
      }
    }

    items.push(Entry { item: WithId { id: item }, bills: shares })
    if part > 0 and lines.is_empty() { unpriced.push(WithId { id: item }) }
  }

  deductions = items.sum(entry => entry.bills.sum(bill => bill.tenant_share))
  Summary {
    totals: Sums {
      deductions,
      refund: max(1000 - deductions, 0),
      balance_owed: max(deductions - 1000, 0),
    },
    items,
    estimates_needing_bill: unbilled,
    unpriced_damage: unpriced,
  }
}

// What the landlord could still supply that might make an item's charge larger.
fn World.loose_end(self, lease: Lease, item: Int) -> Text? {
  before = lease.records.filter(each => each.item == item and each.stage == :move_in)
  after = lease.records.filter(each => each.item == item and each.stage == :move_out)
  if before.any(each => each.condition is :damaged | :destroyed) { return none }
  counted = after.last_where(each => each.party == :landlord)
    else after.last()
    else return "no_move_out_record"
  if counted.condition is :good | :worn { return none }
  if before.is_empty() { return "no_move_in_record" }
  if @aged_from(lease, item) is none { return "age_unknown" }

  waiting = @lines.filter(line => line.item == item and line.kind == :bill and not line.is_approved)
  if @fraction(lease, item).0 > 0 and waiting.any(line => @belongs_to(line, lease)) {
    return "unapproved_bill"
  }

  none
}

fn World.loose_ends(self, lease: Lease) -> List<LooseEnd> {
  [lease.home.carpet, lease.home.door, lease.home.blinds].filter_map(item => LooseEnd {
    item: WithId { id: item },
    reason: try @loose_end(lease, item),
  })
}

fn Held.share(self, line: Line) -> Share { line.share(@part, @whole) }

fn Held.price(self, by: Fitter) -> Usd {
  @estimates.filter(line => line.by == by).sum(line => @share(line).tenant_share)
}

fn Held.limit(self) -> Usd { max(@price(:cy), @price(:ed)) }

fn World.to_hold(self, lease: Lease) -> List<Held> {
  unbilled = @summary(lease).estimates_needing_bill.map(open => open.estimate.line.id)
  [lease.home.carpet, lease.home.door]
    .map(item => {
      (part, whole) = @fraction(lease, item)
      estimates = @lines.filter(line => line.item == item and unbilled.has(line.id))
      Held { item, part, whole, estimates }
    })
    .filter(held => not held.estimates.is_empty())
}

fn World.first_bills(self, lease: Lease) -> List<Int> {
  @summary(lease).items.flat_map(entry => entry.bills.map(bill => bill.line.id))
}

// An item's bills that belong to the lease and weren't on its first statement, approved or not.
fn World.later_bills(self, lease: Lease, item: Int) -> List<Line> {
  shown = @first_bills(lease)
  @lines.filter(
    line => line.item == item
      and line.kind == :bill
      and not shown.has(line.id)
      and @belongs_to(line, lease)
  )
}

// A held item, with the fraction that the records now give if that's known and is smaller.
fn World.corrected(self, lease: Lease, held: Held) -> Held {
  (part, whole) = @fraction(lease, held.item)
  is_smaller = @aged_from(lease, held.item) is not none and part * held.whole < held.part * whole
  if is_smaller { Held { ..held, part, whole } } else { held }
}

fn World.final(self, lease: Lease) -> Final? {
  if lease.final is some(final) { return final }

  kept = (try @summary(lease).hold).held
  var items = List<FinalEntry>(), unbilled = List<Unbilled>()
  for held in lease.held {
    bills = @later_bills(lease, held.item).filter(line => line.is_approved)
    now = @corrected(lease, held)
    var shares = List<Share>()
    for line in bills {
      room = held.limit() - shares.sum(share => share.tenant_share)
      share = now.share(line)
      shares.push(
        if share.tenant_share > room { Share { ..share, tenant_share: room } } else { share }
      )
    }

    items.push(FinalEntry { item: WithId { id: held.item }, limit: held.limit(), bills: shares })
    earlier = @lines.filter(line => line.item == held.item and @first_bills(lease).has(line.id))
    for line in held.estimates {
      if now.part > 0 and line.awaits(earlier + bills) {
        unbilled.push(Unbilled { estimate: held.share(line) })
      }
    }
  }

  deductions = items.sum(entry => entry.bills.sum(bill => bill.tenant_share))
  Final {
    totals: Sums {
      deductions,
      refund: max(kept - deductions, 0),
      balance_owed: max(deductions - kept, 0),
    },
    items,
    estimates_needing_bill: unbilled,
  }
}

fn World.final_loose_ends(self, lease: Lease) -> List<LooseEnd> {
  lease.held
    .filter(held => @corrected(lease, held).part > 0)
    .filter(held => @later_bills(lease, held.item).any(line => not line.is_approved))
    .map(held => LooseEnd { item: WithId { id: held.item }, reason: "unapproved_bill" })
}

// A lease's entry in /deadlines, and its deadline. Everything is settled on March 1, or day 29.
fn World.due(self, lease: Lease) -> (Int, Due)? {
  lease_id = lease.home.lease
  if lease.settled is none {
    (estimates_needing_bill, loose_ends) =
      (@summary(lease).estimates_needing_bill, @loose_ends(lease))
    return (
      lease.left + lease.days,
      Due { lease_id, stage: "first", estimates_needing_bill, loose_ends },
    )
  }

  if lease.final is not none { return none }
  (estimates_needing_bill, loose_ends) =
    ((try @final(lease)).estimates_needing_bill, @final_loose_ends(lease))
  (29 + 30, Due { lease_id, stage: "final", estimates_needing_bill, loose_ends })
}

// ## Taking each action on both

fn World.submit(
  edit self,
  tenant: Tenant,
  thing: Thing,
  by: Fitter,
  kind: Kind,
  day: Int,
  cents: Int,
  rate: Tax? = none,
) {
  item = @leases[Int(tenant)].item(thing)
  work = scene.job(item, dollars(cents), "{date(2027, day)}")
  (tax, percent) = (rate.map(each => tax_on(cents, each)), rate.map(each => as_percent(each)))
  total = dollars(cents + (tax else 0))
  id = scene.add_approved(@fitters[Int(by)], kind.name, "No. {@lines.size}", [work], percent, total)
    .int_at("id")
  @lines.push(Line { id, item, by, kind, day, cents, tax, is_approved: true })
}

fn World.install(edit self, tenant: Tenant, thing: Thing, on: Date, months: Int) {
  item = @leases[Int(tenant)].item(thing)
  install(item, "{on}", months)
  @fitted.retain(each => each.item != item or each.on != on)
  @fitted.push(Fitted { item, on, months })
}

fn World.act(edit self, action: Action) {
  match action {
    :inspect(tenant, thing, stage, party, condition, day) => {
      edit lease = @leases[Int(tenant)]
      (by, item) =
        (if party == :landlord { landlord() } else { lease.home.tenant }, lease.item(thing))
      days_ago = 29 - day
      move_clock(24h * -days_ago)
      reply = inspect(by, lease.home, stage.name, [(item, condition.name)])
      move_clock(24h * days_ago)
      expect reply.status() == if lease.settled is none { 201 } else { 409 }
      if lease.settled is none {
        lease.records.push(Record { item, stage, party, condition, day })
      }
    }
    :move_out(tenant, day, days) => {
      edit lease = @leases[Int(tenant)]
      is_change = (day, days) != (lease.left, lease.days)
      status = if tenant == :bo and day <= 20 {
        400
      } else if (tenant == :ann and day > 20) or (is_change and lease.settled is not none) {
        409
      } else {
        200
      }

      terms = json.object().put("moved_out_on", date(2027, day)).put("days_to_settle", days)
      expect landlord().patch("/leases/{lease.home.lease}", terms.finish()).status() == status
      if status == 200 { (lease.left, lease.days) = (day, days) }
    }
    // A short life began a year ago, so it may just have ended. A long one is a replacement.
    :install(tenant, thing, day, months) =>
      @install(tenant, thing, date(if months <= 24 { 2026 } else { 2027 }, day), months)
    :install_month_early(tenant, thing, day, months) =>
      @install(tenant, thing, date(2027, day - 30), months)
    :correct_carpet_life(tenant, months) => @install(tenant, :carpet, date(2023, 20), months + 24)
    :forget_age(tenant, thing) => {
      item = @leases[Int(tenant)].item(thing)
      for fitted in @fitted.filter(each => each.item == item) {
        scene.uninstall(item, "{fitted.on}")
      }

      @fitted.retain(each => each.item != item)
    }
    :submit(tenant, thing, by, kind, day, cents, tax) =>
      @submit(tenant, thing, by, kind, day, cents, tax)
    :submit_month_early(tenant, thing, by, kind, day) =>
      @submit(tenant, thing, by, kind, day - 30, 90_000)
    :toggle_approval(pick) => {
      at = Int(pick) % @lines.size
      (id, is_paid) = (@lines[at].id, @is_paid(@lines[at]))
      reply = scene.approve(id, if @lines[at].is_approved { [] } else { [id] })
      expect reply.status() == if is_paid { 409 } else { 204 }
      if not is_paid { @lines[at].is_approved = not @lines[at].is_approved }
    }
    :settle(tenant, unbilled, loose_ends) => @settle(tenant, unbilled, loose_ends, holds: false)
    :hold(tenant, unbilled, loose_ends) => @settle(tenant, unbilled, loose_ends, holds: true)
    :settle_final(tenant, unbilled, loose_ends) => @settle_final(tenant, unbilled, loose_ends)
  }
}

fn World.settle(
  edit self,
  tenant: Tenant,
  waives_unbilled: Bool,
  waives_loose_ends: Bool,
  holds: Bool,
) {
  (summary, loose_ends) = (@summary(@leases[Int(tenant)]), @loose_ends(@leases[Int(tenant)]))
  held: List<Held> = if holds { @to_hold(@leases[Int(tenant)]) } else { [] }
  edit lease = @leases[Int(tenant)]
  is_complete =
    (holds or summary.estimates_needing_bill.is_empty()) and summary.unpriced_damage.is_empty()
  reply = if holds {
    lease.home.hold(waives_unbilled, waives_loose_ends)
  } else {
    lease.home.settle(waives_unbilled, waives_loose_ends)
  }

  refusal: Text? = if reply.status() == 409 { reply.text_at("code") } else { none }
  if lease.settled is not none {
    expect refusal == "settled"
  } else if not is_complete and not waives_unbilled {
    expect refusal == "awaiting_bills"
  } else if not loose_ends.is_empty() and not waives_loose_ends {
    expect refusal == "loose_ends"
  } else {
    expect reply.status() == 201
    kept = min(held.sum(each => each.limit()), summary.totals.refund)
    split = Split { held: kept, paid_now: summary.totals.refund - kept }
    lease.settled = Summary { ..summary, hold: if held.is_empty() { none } else { split } }
    lease.held = held
  }
}

fn World.settle_final(edit self, tenant: Tenant, waives_unbilled: Bool, waives_loose_ends: Bool) {
  (draft, loose_ends) = (@final(@leases[Int(tenant)]), @final_loose_ends(@leases[Int(tenant)]))
  edit lease = @leases[Int(tenant)]
  reply = lease.home.settle_final(waives_unbilled, waives_loose_ends)
  refusal: Text? = if reply.status() == 409 { reply.text_at("code") } else { none }
  final = draft else {
    expect refusal == "no_hold"
    return
  }

  if lease.final is not none {
    expect refusal == "settled"
  } else if not final.estimates_needing_bill.is_empty() and not waives_unbilled {
    expect refusal == "awaiting_bills"
  } else if not loose_ends.is_empty() and not waives_loose_ends {
    expect refusal == "loose_ends"
  } else {
    expect reply.status() == 201
    lease.final = final
  }
}

// Everyone starts with a damaged carpet and a bill for it, so that most actions move some money.
// Only Di starts with a loose end, since nobody has looked at her door since she left.
fn new_world() -> World {
  (ann, di) = (scene.add_home("ann"), scene.add_home("di"))
  _ = move_out(ann.lease, "2027-02-20")
  tenant = scene.add_person("bo", "tenant")
  bos = scene.add_lease(ann.apartment, tenant, "2027-02-20").int_at("id")
  var world = World {
    fitters: Fitter.all.map(fitter => scene.add_contractor(fitter.name)),
    leases: [
      Lease { home: ann },
      Lease { home: Home { ..ann, tenant: tenant.client, lease: bos }, starts_on: date(2027, 20) },
      Lease { home: di },
    ],
    fitted: [ann, di].flat_map(home => [
      Fitted { item: home.carpet, on: date(2023, 20), months: 96 },
      Fitted { item: home.door, on: date(2015, 20), months: 288 },
    ]),
  }

  for (who, day) in [(Tenant.ann, 19), (Tenant.bo, 22), (Tenant.di, 20)] {
    world.act(:move_out(who, day, 3))
    world.act(:inspect(who, :carpet, :move_in, :landlord, :good, 20))
    world.act(:inspect(who, :door, :move_in, :tenant, :worn, 20))
    world.act(:inspect(who, :carpet, :move_out, :landlord, :damaged, day))
    world.act(:submit(who, :carpet, :cy, :bill, day + 1, 90_001, none))
    if who != :di {
      world.act(:inspect(who, :door, :move_out, :tenant, :worn, day))
    }

    edit lease = world.leases[Int(who)]
    item = lease.home.blinds
    expect inspect(landlord(), lease.home, "move_out", [(item, "good")]).status() == 201
    lease.records.push(Record { item, stage: :move_out, party: :landlord, condition: :good, day })
  }

  world
}

fn World.compare(self) {
  for lease in @leases {
    shown = lease.home.statement().body
    expect json.decode<Summary>(shown) == @summary(lease)
    expect landlord().get("/leases/{lease.home.lease}/statement").body == shown

    reply = lease.home.final()
    if @final(lease) is some(final) {
      expect json.decode<Final>(reply.body) == final
    } else {
      expect reply.text_at("code") == "no_hold"
    }
  }

  expect json.decode<Deadlines>(landlord().get("/deadlines").body).items
    == @leases
      .filter_map(lease => @due(lease))
      .sorted_by(((deadline, due)) => (deadline, due.lease_id))
      .map(((_, due)) => due)
}

test "statements, settlements and deadlines agree with a plain model" (actions: Actions) {
  set_time_limit(5m)
  with_server(() => {
    var world = new_world()
    for action in actions { world.act(action) }
    world.compare()
  })
}

// Few of those histories get as far as a hold, so these begin with two, and with bills for them.
// Ann's is for two items, with rival estimates for one. Bo's deposit isn't settled, so a line can
// still pass between them.
test "holds, final statements and their deadlines agree with a plain model" (
  carpet: Cents,
  door: Cents,
  estimated: Tax?,
  billed: Tax?,
  corrected: Months?,
  actions: Actions,
) {
  set_time_limit(5m)
  with_server(() => {
    var world = new_world()
    world.act(:inspect(:ann, :door, :move_out, :landlord, :damaged, 19))
    world.act(:submit(:ann, :door, :cy, :estimate, 19, door, none))
    world.act(:submit(:ann, :door, :ed, :estimate, 19, 40_000, none))
    for who in [Tenant.ann, Tenant.di] {
      world.act(:submit(who, :carpet, :ed, :estimate, 19, carpet, estimated))
      world.act(:submit(who, :carpet, :ed, :bill, 20, carpet / 3, billed))
      world.act(:hold(who, false, true))
      world.act(:submit(who, :carpet, :ed, :bill, 20, 70_001, billed))
    }

    world.act(:submit(:ann, :door, :ed, :bill, 20, 30_000, none))
    if corrected is some(months) { world.act(:correct_carpet_life(:di, months)) }
    for action in actions { world.act(action) }
    world.compare()

    for who in Tenant.all {
      for (unbilled, loose_ends) in [(false, true), (true, false), (true, true)] {
        world.act(:settle_final(who, unbilled, loose_ends))
      }
    }

    expect world.leases.count(lease => lease.final is not none) >= 2
    world.compare()
  })
}

type Prices = List<Cents> where 1 <= it.size <= 12

// Those documents have one line each. This one has several, and its tax is added at the bottom.
test "any bill is taken as it's printed, and its lines cost no more than its total" (
  prices: Prices,
  rate: Tax,
) {
  with_server(() => {
    (ann, cy) = (scene.add_carpet_home(), scene.add_contractor("cy"))
    (jobs, percent) = (prices.map(cents => scene.job(ann.carpet, dollars(cents))), as_percent(rate))
    subtotal = prices.sum(cents => cents)
    total = dollars(subtotal + tax_on(subtotal, rate))
    expect submit(cy, "bill", "B-1", total - 0.01, jobs, percent).status() == 400
    _ = scene.add_approved(cy, "bill", "B-1", jobs, percent, total)

    var taxes = prices.map(cents => tax_on(cents, rate))
    for at in reverse 0..prices.size {
      if dollars(subtotal + taxes.sum()) > total { taxes[at] = prices[at] * rate / 100_000 }
    }

    expect ann.settle().status() == 201
    bills = json.decode<Summary>(ann.statement().body).items[0].bills
    expect bills.map(bill => bill.line.tax) == taxes.map(cents => some(dollars(cents)))
    expect bills.sum(bill => bill.line.amount + (bill.line.tax else 0)) <= total
  })
}
