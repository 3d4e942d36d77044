// Settling either statement is refused while it would give money up, unless the landlord says to.
import error
import json { Json }
import ./rules/loose_ends { LooseEnd }

pub data Waivers is Json { waive_unbilled: Bool = false, waive_loose_ends: Bool = false }

// `unbilled` is what has no bill, in the words of the refusal.
pub fn Waivers.check_bills(self, gives_up_bills: Bool, unbilled: Literal) {
  claim fails == (gives_up_bills and not @waive_unbilled)

  if gives_up_bills and not @waive_unbilled {
    fail error.conflict(
      "{unbilled} has no bill yet, so approve one or send waive_unbilled",
      code: "awaiting_bills",
    )
  }
}

// Call this after every other check, since loose ends are only reported if nothing else is wrong.
pub fn Waivers.check_loose_ends(self, loose_ends: [LooseEnd]) {
  claim fails == (loose_ends.size > 0 and not @waive_loose_ends)

  if not loose_ends.is_empty() and not @waive_loose_ends {
    fail error.conflict(
      "/deadlines lists loose ends, so tie them up or send waive_loose_ends",
      code: "loose_ends",
    )
  }
}
