// None of these rules is in force. Each is a migration that has landed, so database.stet still has
// to run it as it is, and drops it in a later step.
import server/db_rules

// ## Replaced by portions_within_total_with_tax

pub const portions_within_total = db_rules.always(
  "portions_within_total",
  "document",
  "total >= (select coalesce(sum(amount), 0) from line where document_id = document.id)",
)

// ## Replaced by deductions_add_up_by_statement

pub const deductions_add_up = db_rules.always(
  "deductions_add_up",
  "settlement",
  """
    deductions =
      (select coalesce(sum(amount), 0) from deduction where lease_id = settlement.lease_id)
    """,
)

// ## Replaced by deduction_has_bill_with_tax

pub const deduction_has_bill = db_rules.always(
  "deduction_has_bill",
  "deduction",
  """
    exists (
      select 1 from line join document on document.id = line.document_id
      where line.id = deduction.line_id and line.is_approved and document.kind = 'bill'
        and line.amount >= deduction.amount)
    """,
  message: "a line that a settled statement charges has to stay approved",
)

// ## Replaced by settlement_is_for_own_damage_in_zone

pub const settlement_is_for_own_damage = db_rules.on_insert(
  "settlement_is_for_own_damage",
  "settlement",
  """
    not exists (
      select 1 from (
        select line.item_id, max(line.visited_on) as visited_on
        from deduction join line on line.id = deduction.line_id
        where deduction.lease_id = new.lease_id group by line.item_id) latest
      join lease on lease.id = new.lease_id
      join lease later on later.apartment_id = lease.apartment_id
        and later.starts_on >= lease.moved_out_on
      where later.moved_out_on <= latest.visited_on or (
        select not bool_or(party = 'landlord' and condition in ('damaged', 'destroyed'))
          and bool_or(condition in ('good', 'worn')
            and (recorded_at at time zone 'UTC')::date
              between lease.moved_out_on and latest.visited_on - 1)
        from finding
        where lease_id = later.id and item_id = latest.item_id and stage = 'move_in'))
    """,
)

// ## Replaced by deduction_is_for_life_left_behind

pub const deduction_is_for_life_left = db_rules.on_insert(
  "deduction_is_for_life_left",
  "deduction",
  """
    (select new.amount * (life.ends_on - life.installed_on)
        <= life.cost * (life.ends_on - life.moved_out_on)
      from (
        select line.amount as cost, lease.moved_out_on, installation.installed_on,
          (installation.installed_on
            + interval '1 month' * installation.useful_life_months)::date as ends_on
        from line
        join installation on installation.item_id = line.item_id
        join lease on lease.id = new.lease_id
        where line.id = new.line_id and installation.installed_on < lease.moved_out_on
        order by installation.installed_on desc limit 1) life)
    """,
)

pub const deduction_is_for_life_left_or_held = db_rules.on_insert(
  "deduction_is_for_life_left_or_held",
  "deduction",
  """
    case when new.is_final then (
      select new.amount * held_item.total_days <= line.amount * held_item.days_left
      from line join held_item on held_item.item_id = line.item_id
      where line.id = new.line_id and held_item.lease_id = new.lease_id)
    else (
      select new.amount * (life.ends_on - life.installed_on)
        <= life.cost * (life.ends_on - life.moved_out_on)
      from (
        select line.amount as cost, lease.moved_out_on, installation.installed_on,
          (installation.installed_on
            + interval '1 month' * installation.useful_life_months)::date as ends_on
        from line
        join installation on installation.item_id = line.item_id
        join lease on lease.id = new.lease_id
        where line.id = new.line_id and installation.installed_on < lease.moved_out_on
        order by installation.installed_on desc limit 1) life)
    end
    """,
)

pub const deduction_is_for_life_left_or_held_taxed = db_rules.on_insert(
  "deduction_is_for_life_left_or_held_taxed",
  "deduction",
  """
    case when new.is_final then (
      select new.amount * held_item.total_days
        <= (line.amount + coalesce(line.tax, 0)) * held_item.days_left
      from line join held_item on held_item.item_id = line.item_id
      where line.id = new.line_id and held_item.lease_id = new.lease_id)
    else (
      select new.amount * (life.ends_on - life.installed_on)
        <= life.cost * (life.ends_on - life.moved_out_on)
      from (
        select line.amount + coalesce(line.tax, 0) as cost, lease.moved_out_on,
          installation.installed_on,
          (installation.installed_on
            + interval '1 month' * installation.useful_life_months)::date as ends_on
        from line
        join installation on installation.item_id = line.item_id
        join lease on lease.id = new.lease_id
        where line.id = new.line_id and installation.installed_on < lease.moved_out_on
        order by installation.installed_on desc limit 1) life)
    end
    """,
)

// ## Replaced by held_item_has_its_life_left_behind

pub const held_item_has_its_life = db_rules.on_insert(
  "held_item_has_its_life",
  "held_item",
  """
    (select new.days_left = life.ends_on - life.moved_out_on
        and new.total_days = life.ends_on - life.installed_on
      from (
        select lease.moved_out_on, installation.installed_on,
          (installation.installed_on
            + interval '1 month' * installation.useful_life_months)::date as ends_on
        from installation join lease on lease.id = new.lease_id
        where installation.item_id = new.item_id
          and installation.installed_on < lease.moved_out_on
        order by installation.installed_on desc limit 1) life)
    """,
)
