// Decides which lease a line of a bill or an estimate belongs to, and so which tenant pays for it.
// That takes other leases' rows, which no caller may be given, so this is a part of access.
part of access

pub data EndedLease { id: Id<Leases>, moved_out_on: Date }

// A line, with the apartment and the move-out day of the lease that it's being matched to. An
// apartment's leases don't overlap, so those two tell that lease from any other.
pub data MatchedLine is Row {
  line: RepairLine,
  is_approved: Bool,
  apartment_id: Id<Apartments>,
  moved_out_on: Date,
}

// An estimate may be from this many days before the move-out.
const days_to_estimate_early = 30

fn matched_lines(user: User, edit tx: Tx, lease: EndedLease) -> sql.Rows<MatchedLine> {
  candidates(user, lease)
    .where("coalesce({is_estimate_for_this_move_out()}, {is_after_this_move_out()})")
    .where(is_not_yet_charged())
    .where(is_before_mending(edit tx, lease))
}

// The lines for the lease's apartment, from the first day on which one could be the lease's.
fn candidates(user: User, lease: EndedLease) -> sql.Rows<MatchedLine> {
  """
    select line.id, line.item_id, document.kind, document.contractor_id, account.name as contractor,
      document.reference, line.work, line.description, line.amount, line.tax, document.tax_percent,
      line.visited_on, line.is_approved, lease.apartment_id, lease.moved_out_on
    from {visible_leases(user)}
    join {Items.rows()} on item.apartment_id = lease.apartment_id
    join {Lines.rows()} on line.item_id = item.id
    join {Documents.rows()} on document.id = line.document_id
    join {Accounts.rows()} on account.id = document.contractor_id
    where lease.id = {lease.id}
      and line.visited_on >= lease.moved_out_on - {days_to_estimate_early}::int
    """
}

// An estimate from a lease's last days belongs to that lease, or to the first to end if two fit.
// This is null for any other line, which leaves it to the next rule.
fn is_estimate_for_this_move_out() -> sql.Where<MatchedLine> {
  """
    moved_out_on = (
      select min(ending.moved_out_on) from {Leases.rows()} ending
      where matched_line.kind = 'estimate' and ending.apartment_id = matched_line.apartment_id
        and ending.starts_on <= matched_line.visited_on
        and ending.moved_out_on between matched_line.visited_on
          and matched_line.visited_on + {days_to_estimate_early}::int)
    """
}

// A line belongs to the lease that had most recently ended on the day of the visit.
fn is_after_this_move_out() -> sql.Where<MatchedLine> {
  """
    moved_out_on = (
      select max(ended.moved_out_on) from {Leases.rows()} ended
      where ended.apartment_id = matched_line.apartment_id
        and ended.moved_out_on <= matched_line.visited_on)
    """
}

// No line counts that a settled statement has charged, whichever lease that was for.
fn is_not_yet_charged() -> sql.Where<MatchedLine> {
  "not exists (select 1 from {Deductions.rows()} where deduction.line_id = matched_line.id)"
}

// Nor does one that's dated after the day on which a later tenant was seen to get the item sound.
fn is_before_mending(edit tx: Tx, lease: EndedLease) -> sql.Where<MatchedLine> {
  sound = found_sound(edit tx, lease)
  items = sound.map(found => found.item_id)
  days = sound.map(found => calendar.time_zone().to_local(found.recorded_at).date)
  """
    id not in (
      select work.id from unnest({items}::bigint[], {days}::date[]) sound (item_id, day)
      join {Lines.rows()} work on work.item_id = sound.item_id and work.visited_on > sound.day)
    """
}

data SeenSound is Row { item_id: Id<Items>, recorded_at: Moment }

// For each item, the first move-in record of a later lease since this one's move-out day that
// showed it to be sound. What this tenant did to it was mended by then, unless the landlord's own
// record on that lease says otherwise.
fn found_sound(edit tx: Tx, lease: EndedLease) -> List<SeenSound> {
  since = calendar.time_zone().start_of_day(lease.moved_out_on)
  tx.all<SeenSound>("""
    select item_id, min(recorded_at) as recorded_at from (
      select finding.item_id, min(recorded_at) filter (
          where condition in ('good', 'worn') and recorded_at >= {since}) as recorded_at
      from {Leases.rows()} ended
      join {Leases.rows()} later on later.apartment_id = ended.apartment_id
        and later.starts_on >= ended.moved_out_on
      join {Findings.rows()} on finding.lease_id = later.id and finding.stage = 'move_in'
      where ended.id = {lease.id}
      group by later.id, finding.item_id
      having not bool_or(party = 'landlord' and condition in ('damaged', 'destroyed'))) by_lease
    where recorded_at is not null group by item_id
    """)
}
