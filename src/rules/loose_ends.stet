// Finds what the landlord could still record or approve, and would give up by settling now. Only
// the landlord is told, so none of this is part of a statement.
import json { Json }
import server/row_ids { Id }
import ../access { Items }
import ./charges { Assessment, Item }

pub type Reason = no_move_out_record | no_move_in_record | age_unknown | unapproved_bill
pub data LooseEnd is Json { item: Item, reason: Reason }

// Whether nothing is missing. Either the records rule out a charge, or every bill is in it.
spec fn is_decided(entry: Assessment, awaiting_approval: [Id<Items>]) -> Bool {
  entry.verdict is :damaged_at_move_in | :no_damage | :normal_wear | :past_useful_life
    or (entry.verdict == :new_damage and not awaiting_approval.has(entry.item.id))
}

// `awaiting_approval` has the items with a bill that would be on the statement if it were approved.
pub fn find(entries: [Assessment], awaiting_approval: [Id<Items>]) -> List<LooseEnd> {
  // Every undecided item is listed once, in the statement's order, and with its own reason.
  spec undecided = entries.filter(entry => not is_decided(entry, awaiting_approval))
  claim result.map(end => end.item) == undecided.map(entry => entry.item)
  claim result.map(end => some(end.reason))
    == undecided.map(entry => reason_for(entry, awaiting_approval))

  // With none listed, no item goes uncharged for want of a record, and no bill is waiting.
  claim if result.is_empty() {
    every entry in entries { is_decided(entry, awaiting_approval) }
  }

  entries.filter_map(entry => LooseEnd {
    item: entry.item,
    reason: try reason_for(entry, awaiting_approval),
  })
}

fn reason_for(entry: Assessment, awaiting_approval: [Id<Items>]) -> Reason? {
  claim (result is none) == is_decided(entry, awaiting_approval)
  claim if result is some(reason) {
    reason.name == if entry.verdict == :new_damage { "unapproved_bill" } else { entry.verdict.name }
  }

  match entry.verdict {
    :no_move_out_record => :no_move_out_record
    :no_move_in_record => :no_move_in_record
    :age_unknown => :age_unknown
    :new_damage if awaiting_approval.has(entry.item.id) => :unapproved_bill
    :new_damage | :damaged_at_move_in | :no_damage | :normal_wear | :past_useful_life => none
  }
}
