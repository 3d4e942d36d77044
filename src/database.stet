// The tables, and the rules that the database enforces whichever route writes to them. Every rule
// that's written out here is in force. Those that a later step drops are in dropped_rules.stet.
import server/db
import server/db_rules
import server/idempotency_sql
import ./dropped_rules

pub type Migrations {}

// At startup the server runs any of these that it hasn't run before. To change a table, add a step
// at the end, and never edit one that has run. To replace a rule, add the new one under another
// name, drop the old one, and move its text to dropped_rules.stet.
pub Migrations is db.Schema {
  steps = [
    db.app_id("7889a2171ca5a810"),
    idempotency_sql.create_table,
    db.step(
      "create_account",
      """
        create table account (
          id bigserial primary key,
          name text not null,
          role text not null check (role in ('tenant', 'contractor', 'landlord')),
          token_hash bytea unique);
        insert into account (name, role) values ('Landlord', 'landlord')
        """,
    ),
    db.step(
      "create_apartment",
      """
        create table apartment (id bigserial primary key, name text not null unique);
        create table item (
          id bigserial primary key,
          apartment_id bigint not null references apartment,
          room text not null,
          name text not null,
          name_key text not null,
          unique (apartment_id, name_key));
        create table installation (
          item_id bigint not null references item,
          installed_on date not null,
          useful_life_months integer not null check (useful_life_months > 0),
          primary key (item_id, installed_on))
        """,
    ),
    // An apartment's id is compared as a range, so that the exclusion needs no extension.
    db.step(
      "create_lease",
      """
        create table lease (
          id bigserial primary key,
          apartment_id bigint not null references apartment,
          tenant_id bigint not null references account,
          starts_on date not null,
          moved_out_on date check (moved_out_on > starts_on),
          deposit numeric(10, 2) not null check (deposit >= 0),
          days_to_settle integer not null check (days_to_settle > 0),
          constraint one_lease_at_a_time exclude using gist (
            int8range(apartment_id, apartment_id, '[]') with &&,
            daterange(starts_on, moved_out_on) with &&));
        create index lease_by_apartment on lease (apartment_id, moved_out_on);
        create index lease_by_tenant on lease (tenant_id, id)
        """,
    ),
    db.step(
      "create_finding",
      """
        create table finding (
          id bigserial primary key,
          lease_id bigint not null references lease,
          item_id bigint not null references item,
          stage text not null check (stage in ('move_in', 'move_out')),
          party text not null check (party in ('tenant', 'landlord')),
          condition text not null check (condition in ('good', 'worn', 'damaged', 'destroyed')),
          note text not null,
          recorded_at timestamptz not null default now());
        create index finding_by_lease on finding (lease_id, id)
        """,
    ),
    db_rules.on_update("finding_is_never_changed", "finding", "false"),
    db_rules.on_delete("finding_is_never_removed", "finding", "false"),
    db.step(
      "create_document",
      """
        create table document (
          id bigserial primary key,
          contractor_id bigint not null references account,
          kind text not null check (kind in ('estimate', 'bill')),
          reference text not null,
          reference_key text not null,
          total numeric(10, 2) not null check (total >= 0),
          unique (contractor_id, kind, reference_key));
        create table line (
          id bigserial primary key,
          document_id bigint not null references document on delete cascade,
          item_id bigint not null references item,
          work text not null check (work in ('repair', 'replacement')),
          description text not null,
          amount numeric(10, 2) not null check (amount >= 0),
          visited_on date not null,
          is_approved boolean not null default false);
        create index line_by_document on line (document_id);
        create index line_by_item on line (item_id, visited_on)
        """,
    ),
    dropped_rules.portions_within_total,
    db.step(
      "create_settlement",
      """
        create table settlement (
          lease_id bigint primary key references lease,
          settled_on date not null,
          deposit numeric(10, 2) not null,
          deductions numeric(19, 2) not null,
          refund numeric(10, 2) not null,
          balance_owed numeric(19, 2) not null,
          report text not null,
          constraint balances check (
            deductions + refund = deposit + balance_owed and least(refund, balance_owed) = 0));
        create table deduction (
          line_id bigint primary key references line,
          lease_id bigint not null references settlement,
          amount numeric(10, 2) not null check (amount > 0));
        create index deduction_by_lease on deduction (lease_id)
        """,
    ),
    dropped_rules.deductions_add_up,
    dropped_rules.deduction_has_bill,
    db_rules.on_update("settlement_is_never_changed", "settlement", "false"),
    db_rules.on_delete("settlement_is_never_removed", "settlement", "false"),
    db_rules.on_update(
      "settled_lease_is_fixed",
      "lease",
      "not exists (select 1 from settlement where lease_id = new.id)",
      message: "the deposit is already settled",
    ),
    db_rules.on_insert(
      "no_finding_after_settling",
      "finding",
      "not exists (select 1 from settlement where lease_id = new.lease_id)",
      message: "the deposit is already settled",
    ),
    db_rules.always(
      "settlement_fits_lease",
      "settlement",
      """
        exists (
          select 1 from lease where lease.id = settlement.lease_id
            and lease.deposit = settlement.deposit and lease.moved_out_on <= settlement.settled_on)
        """,
    ),
    db_rules.always(
      "deduction_fits_lease",
      "deduction",
      """
        exists (
          select 1 from line
          join item on item.id = line.item_id
          join lease on lease.id = deduction.lease_id
          where line.id = deduction.line_id and item.apartment_id = lease.apartment_id
            and line.visited_on >= lease.moved_out_on)
        """,
    ),
    db_rules.on_update("deduction_is_never_changed", "deduction", "false"),
    db_rules.on_delete("deduction_is_never_removed", "deduction", "false"),
    db.step(
      "index_finding_by_item",
      "create index concurrently if not exists finding_by_item on finding (lease_id, item_id)",
    ),
    // The claims in src/rules/ hold of whichever records are loaded. The next two rules, and
    // deduction_is_for_life_left_behind, look at the stored ones, so a statement that was made from
    // the wrong records can't be settled.
    db_rules.on_insert(
      "deduction_was_sound_at_move_in",
      "deduction",
      """
        (select bool_and(finding.condition in ('good', 'worn'))
          from line join finding on finding.item_id = line.item_id
          where line.id = new.line_id and finding.lease_id = new.lease_id
            and finding.stage = 'move_in')
        """,
    ),
    db_rules.on_insert(
      "deduction_was_left_damaged",
      "deduction",
      """
        (select finding.condition in ('damaged', 'destroyed')
          from line join finding on finding.item_id = line.item_id
          where line.id = new.line_id and finding.lease_id = new.lease_id
            and finding.stage = 'move_out'
          order by finding.party = 'landlord' desc, finding.id desc limit 1)
        """,
    ),
    dropped_rules.deduction_is_for_life_left,
    dropped_rules.settlement_is_for_own_damage,
    // How long before the same day in UTC the move-out day and the visit's day began, in the zone
    // that was set when the deposit was settled.
    db.step(
      "add_move_out_utc_offset",
      "alter table settlement add column move_out_utc_offset interval not null default '0'",
    ),
    db.step(
      "add_visit_utc_offset",
      "alter table deduction add column visit_utc_offset interval not null default '0'",
    ),
    // No work is charged once a later tenant has moved out, or has been seen to get the item sound.
    // This is on the settlement so that it reads an item's findings once, and not for each line.
    db_rules.on_insert(
      "settlement_is_for_own_damage_in_zone",
      "settlement",
      """
        not exists (
          select 1 from (
            select line.item_id, max(line.visited_on) as visited_on,
              max(line.visited_on - deduction.visit_utc_offset) as day_began
            from deduction join line on line.id = deduction.line_id
            where deduction.lease_id = new.lease_id group by line.item_id) latest
          join lease on lease.id = new.lease_id
          join lease later on later.apartment_id = lease.apartment_id
            and later.starts_on >= lease.moved_out_on
          where later.moved_out_on <= latest.visited_on or (
            select not bool_or(party = 'landlord' and condition in ('damaged', 'destroyed'))
              and bool_or(condition in ('good', 'worn')
                and recorded_at at time zone 'UTC' >= lease.moved_out_on - new.move_out_utc_offset
                and recorded_at at time zone 'UTC' < latest.day_began)
            from finding
            where lease_id = later.id and item_id = latest.item_id and stage = 'move_in'))
        """,
    ),
    db_rules.drop("settlement_is_for_own_damage"),
    db.step(
      "add_late_records",
      "alter table settlement add column late_records text not null default '[]'",
    ),
    // An older build would tell a tenant that their held estimates were waived, so it mustn't
    // start.
    db.step(
      "create_hold",
      """
        create table hold (
          lease_id bigint primary key references settlement,
          held numeric(10, 2) not null,
          paid_now numeric(10, 2) not null,
          final_due_by date not null);
        create table held_item (
          lease_id bigint not null references hold,
          item_id bigint not null references item,
          charge_limit numeric(19, 2) not null check (charge_limit >= 0),
          days_left integer not null check (days_left > 0),
          total_days integer not null,
          primary key (lease_id, item_id))
        """,
    ).block_rollback(),
    db_rules.always(
      "hold_fits_settlement",
      "hold",
      """
        exists (
          select 1 from settlement where settlement.lease_id = hold.lease_id
            and hold.final_due_by = settlement.settled_on + 30
            and hold.held + hold.paid_now = settlement.refund
            and hold.held = least(settlement.refund,
              (select coalesce(sum(charge_limit), 0) from held_item where lease_id = hold.lease_id)))
        """,
    ),
    dropped_rules.held_item_has_its_life,
    db_rules.on_update("hold_is_never_changed", "hold", "false"),
    db_rules.on_delete("hold_is_never_removed", "hold", "false"),
    db_rules.on_update("held_item_is_never_changed", "held_item", "false"),
    db_rules.on_delete("held_item_is_never_removed", "held_item", "false"),
    db.step(
      "create_final_settlement",
      """
        create table final_settlement (
          lease_id bigint primary key references hold,
          settled_on date not null,
          held numeric(10, 2) not null,
          deductions numeric(19, 2) not null,
          refund numeric(10, 2) not null,
          balance_owed numeric(19, 2) not null,
          report text not null,
          move_out_utc_offset interval not null,
          constraint final_balances check (
            deductions + refund = held + balance_owed and least(refund, balance_owed) = 0))
        """,
    ),
    db_rules.on_update("final_settlement_is_never_changed", "final_settlement", "false"),
    db_rules.on_delete("final_settlement_is_never_removed", "final_settlement", "false"),
    db.step(
      "add_deduction_is_final",
      "alter table deduction add column is_final boolean not null default false",
    ),
    // One rule covers both statements, since each rule costs time for every deduction.
    db_rules.always(
      "deductions_add_up_by_statement",
      "settlement",
      """
        (select coalesce(sum(amount) filter (where not is_final), 0) = settlement.deductions
            and coalesce(sum(amount) filter (where is_final), 0) = coalesce(
              (select deductions from final_settlement where lease_id = settlement.lease_id), 0)
          from deduction where lease_id = settlement.lease_id)
        """,
    ),
    db_rules.drop("deductions_add_up"),
    dropped_rules.deduction_is_for_life_left_or_held,
    db_rules.drop("deduction_is_for_life_left"),
    db_rules.on_insert(
      "final_settlement_fits_hold",
      "final_settlement",
      """
        new.held = (select held from hold where lease_id = new.lease_id) and not exists (
          select 1 from deduction
          join line on line.id = deduction.line_id
          join held_item on held_item.item_id = line.item_id and held_item.lease_id = new.lease_id
          where deduction.lease_id = new.lease_id and deduction.is_final
          group by held_item.item_id, held_item.charge_limit
          having sum(deduction.amount) > held_item.charge_limit)
        """,
    ),
    // This is settlement_is_for_own_damage_in_zone, for the final statement's deductions.
    db_rules.on_insert(
      "final_settlement_is_for_own_damage",
      "final_settlement",
      """
        not exists (
          select 1 from (
            select line.item_id, max(line.visited_on) as visited_on,
              max(line.visited_on - deduction.visit_utc_offset) as day_began
            from deduction join line on line.id = deduction.line_id
            where deduction.lease_id = new.lease_id and deduction.is_final
            group by line.item_id) latest
          join lease on lease.id = new.lease_id
          join lease later on later.apartment_id = lease.apartment_id
            and later.starts_on >= lease.moved_out_on
          where later.moved_out_on <= latest.visited_on or (
            select not bool_or(party = 'landlord' and condition in ('damaged', 'destroyed'))
              and bool_or(condition in ('good', 'worn')
                and recorded_at at time zone 'UTC' >= lease.moved_out_on - new.move_out_utc_offset
                and recorded_at at time zone 'UTC' < latest.day_began)
            from finding
            where lease_id = later.id and item_id = latest.item_id and stage = 'move_in'))
        """,
    ),
    db.step(
      "add_document_tax_percent",
      """
        alter table document
          add column tax_percent numeric(5, 3) check (tax_percent between 0 and 30)
        """,
    ),
    // An older build would leave the tax out of charges and settled letters, so it mustn't start.
    db.step("add_line_tax", "alter table line add column tax numeric(10, 2) check (tax >= 0)")
      .block_rollback(),
    db_rules.always(
      "portions_within_total_with_tax",
      "document",
      """
        total >= (
          select coalesce(sum(amount + coalesce(tax, 0)), 0)
          from line where document_id = document.id)
        """,
    ),
    db_rules.drop("portions_within_total"),
    db_rules.always(
      "deduction_has_bill_with_tax",
      "deduction",
      """
        exists (
          select 1 from line join document on document.id = line.document_id
          where line.id = deduction.line_id and line.is_approved and document.kind = 'bill'
            and line.amount + coalesce(line.tax, 0) >= deduction.amount)
        """,
      message: "a line that a settled statement charges has to stay approved",
    ),
    db_rules.drop("deduction_has_bill"),
    dropped_rules.deduction_is_for_life_left_or_held_taxed,
    db_rules.drop("deduction_is_for_life_left_or_held"),
    // A deduction is no more of its line's cost than the life that was left, passing over any
    // installation from the lease's last 30 days. A final one has to fit the life that was held,
    // and also the one that's on record, if any is. An older build would give a settled final
    // letter the wrong life, so it mustn't start.
    db_rules.on_insert(
      "deduction_is_for_life_left_behind",
      "deduction",
      """
        (not new.is_final or (
          select new.amount * held_item.total_days
            <= (line.amount + coalesce(line.tax, 0)) * held_item.days_left
          from line join held_item on held_item.item_id = line.item_id
          where line.id = new.line_id and held_item.lease_id = new.lease_id))
        and coalesce((
          select new.amount * (life.ends_on - life.installed_on)
            <= life.cost * (life.ends_on - life.moved_out_on)
          from (
            select line.amount + coalesce(line.tax, 0) as cost, lease.moved_out_on,
              installation.installed_on,
              (installation.installed_on
                + interval '1 month' * installation.useful_life_months)::date as ends_on
            from line
            join installation on installation.item_id = line.item_id
            join lease on lease.id = new.lease_id
            where line.id = new.line_id
              and installation.installed_on <= greatest(lease.starts_on, lease.moved_out_on - 31)
            order by installation.installed_on desc limit 1) life), new.is_final)
        """,
    ).block_rollback(),
    db_rules.drop("deduction_is_for_life_left_or_held_taxed"),
    // A hold records the life that was left, by the same installation as the rule above.
    db_rules.on_insert(
      "held_item_has_its_life_left_behind",
      "held_item",
      """
        (select new.days_left = life.ends_on - life.moved_out_on
            and new.total_days = life.ends_on - life.installed_on
          from (
            select lease.moved_out_on, installation.installed_on,
              (installation.installed_on
                + interval '1 month' * installation.useful_life_months)::date as ends_on
            from installation join lease on lease.id = new.lease_id
            where installation.item_id = new.item_id
              and installation.installed_on <= greatest(lease.starts_on, lease.moved_out_on - 31)
            order by installation.installed_on desc limit 1) life)
        """,
    ),
    db_rules.drop("held_item_has_its_life"),
    // The letter of an earlier hold gave no limits, and has to keep its words. An older build would
    // give every hold those words, and their larger limit, so it mustn't start.
    db.step(
      "add_limit_is_in_letter",
      "alter table held_item add column is_in_letter boolean not null default false",
    ).block_rollback(),
  ]
}
