import json
import keys
import server/scenarios { TestClient }
import ./scene { Home, Job, add_approved, add_contractor, inspect, job, landlord, with_server }

with scenarios
with Keys, keys.KeyChecks = scene.fake_keys()

test "the letter explains every dollar" {
  with_server(() => {
    (ann, cy) = (scene.add_damaged_home("Ann"), add_contractor())
    _ = inspect(ann.tenant, ann, "move_in", [(ann.door, "damaged")])
    _ = inspect(ann.tenant, ann, "move_out", [(ann.carpet, "worn")])
    _ = add_approved(cy, "bill", "B-1", [job(ann.carpet, 2500), job(ann.door, 300)])
    _ = add_approved(cy, "estimate", "E-2", [job(ann.carpet, 40, "2027-02-25")])
    path = "/leases/{ann.lease}/statement.txt"
    draft = ann.tenant.get(path)
    expect draft.contains("Not yet settled.") and draft.contains("Still needs a bill")

    _ = ann.settle(waive_unbilled: true)
    expect ann.tenant.get(path).body == """
      MOVE-OUT DEPOSIT STATEMENT
      Ann, apartment Ann's
      From 2025-03-01 to 2027-02-20
      Due by 2027-03-13. Settled on 2027-03-01.

      Deposit            $1,000.00
      Deductions         $1,250.00
      Refund                 $0.00
      Balance owed         $250.00

      Bedroom, Carpet: $1,250.00
        Move-in: good, says the landlord, entered 2027-03-01
        Move-out: damaged, says the landlord
        Disputed: worn, says the tenant
        The damage is new, so bills are charged for the life that was left.
        Installed 2023-02-20 with a 96-month life: 1461 of 2922 days left.
        $2,500.00 replacement on bill B-1 from Cy (Fit item 1)
          $2,500.00 x 1461/2922 = $1,250.00

      Bedroom, Door: $0.00
        Move-in: damaged, says the tenant, entered 2027-03-01
        Move-out: damaged, says the landlord
        No charge: damage was recorded at move-in.
        $300.00 replacement on bill B-1 from Cy (Fit item 2)

      Bedroom, Blinds: $0.00
        Move-in: good, says the landlord, entered 2027-03-01
        Move-out: damaged, says the landlord
        No charge: it was past its useful life.
        Installed 2020-01-01 with a 36-month life: 0 of 1096 days left.

      Waived for lack of a bill
        Bedroom, Carpet: $40.00 replacement on estimate E-2 from Cy (Fit item 1)

      """
  })
}

test "items go by room and then in the order added, each with its reason for no charge" {
  with_server(() => {
    // This apartment starts with no items, so the Home has no ids for them.
    (tenant, apartment) = (scene.add_person("Ann", "tenant"), scene.add_apartment("1A"))
    lease = scene.add_lease(apartment, tenant, "2025-03-01").int_at("id")
    ann = Home { tenant: tenant.client, apartment, lease, carpet: 0, door: 0, blinds: 0 }
    _ = scene.move_out(lease, "2027-02-20")
    _ = ann.add_inspected("Bedroom", "Carpet")
    _ = ann.add_inspected("Kitchen", "Stove", move_out: none)
    _ = ann.add_inspected("Bathroom", "Sink", move_in: none)
    _ = ann.add_inspected("Kitchen", "Fridge", move_out: "good")
    _ = ann.add_inspected("Bathroom", "Mirror", move_out: "worn")
    scene.uninstall(ann.add_inspected("Hall", "Door"), "2023-02-20")

    (shown, due, letter) = (ann.statement(), landlord().get("/deadlines"), ann.letter())
    expect List.filled_by(shown.int_at("items.size"), at => shown.text_at("items.{at}.item.name"))
      == ["Sink", "Mirror", "Carpet", "Door", "Stove", "Fridge"]
    expect List.filled_by(
      due.int_at("items.0.loose_ends.size"),
      at => due.text_at("items.0.loose_ends.{at}.item.name"),
    ) == ["Sink", "Door", "Stove"]
    expect letter.lines()
        .filter(line => line.ends_with(": $0.00") or line.starts_with("  No charge: "))
        .join("\n")
      == """
        Bathroom, Sink: $0.00
          No charge: it wasn't inspected at move-in.
        Bathroom, Mirror: $0.00
          No charge: this is normal wear.
        Bedroom, Carpet: $0.00
        Hall, Door: $0.00
          No charge: its age at move-out isn't on record.
        Kitchen, Stove: $0.00
          No charge: it wasn't inspected at move-out.
        Kitchen, Fridge: $0.00
          No charge: it wasn't damaged.
        """
  })
}

test "the letter ends with the estimates that need a bill, and then the damage with no price" {
  with_server(() => {
    (ann, _, _) = scene.add_estimated_home()
    _ = ann.add_inspected("Hall", "Door")
    listed = """
        Bedroom, Carpet: $900.00 replacement on estimate E-1 from Cy (Fit item 1)
        Hall, Door: no estimate

      """
    expect ann.letter().ends_with("\n\nStill needs a bill\n{listed}")
    expect ann.settle(waive_unbilled: true).status() == 201
    expect ann.letter().ends_with("\n\nWaived for lack of a bill\n{listed}")
  })
}

test "the letter says how much of the refund is held, for what and until when" {
  with_server(() => {
    (ann, _, _) = scene.add_estimated_home()
    is_door_unpriced = each(false, true)
    if is_door_unpriced { ann.damage_door() }
    expect ann.hold(waive_unbilled: is_door_unpriced).status() == 201
    paragraphs = ann.letter().trim_end().split_text("\n\n").map(each => "{each}")
    expect paragraphs[1] == """
      Deposit            $1,000.00
      Deductions             $0.00
      Refund             $1,000.00
        Held               $450.00
        Paid now           $550.00
      Balance owed           $0.00
      A final statement is due by 2027-03-31.
      """
    expect paragraphs[5] == """
      Held until the bill comes
        Bedroom, Carpet: $900.00 replacement on estimate E-1 from Cy (Fit item 1)
          Tenant's share: $450.00
        Bedroom, Carpet has a limit of $450.00.
        A limit is the most that an item's shares from any one contractor add up to.
        An item's bills are charged up to its limit, out of what's held.
        Anything left is then refunded, and any shortfall is owed.
      """
    expect paragraphs[6..].join("")
      == if is_door_unpriced {
        "Waived for lack of a bill\n  Bedroom, Door: no estimate"
      } else {
        ""
      }
  })
}

test "the final letter explains every dollar, and says where the limit cut a charge" {
  with_server(() => {
    (ann, cy) = scene.add_held_home()
    expect ann.final_letter().ends_with(
      "\n\nStill needs a bill\n  Bedroom, Carpet: $900.00 replacement on estimate E-1 from Cy (Fit item 1)\n"
    )
    _ = add_approved(cy, "bill", "B-700", [job(ann.carpet, 700, "2027-02-26")])
    _ = add_approved(cy, "bill", "B-400", [job(ann.carpet, 400, "2027-02-26")])
    _ = add_approved(cy, "bill", "B-100", [job(ann.carpet, 100, "2027-02-26")])
    expect ann.final_letter() == """
      FINAL DEPOSIT STATEMENT
      Ann, apartment Ann's
      From 2025-03-01 to 2027-02-20
      Due by 2027-03-31. Not yet settled.

      Held                 $450.00
      Deductions           $450.00
      Refund                 $0.00
      Balance owed           $0.00

      Bedroom, Carpet: $450.00
        Move-in: good, says the landlord, entered 2027-03-01
        Move-out: destroyed, says the landlord
        The damage is new, so bills are charged for the life that was left.
        Installed 2023-02-20 with a 96-month life: 1461 of 2922 days left.
        The first statement set a limit of $450.00.
        $700.00 replacement on bill B-700 from Cy (Fit item 1)
          $700.00 x 1461/2922 = $350.00
        $400.00 replacement on bill B-400 from Cy (Fit item 1)
          $400.00 x 1461/2922 = $200.00, cut to $100.00 by the $450.00 limit
        $100.00 replacement on bill B-100 from Cy (Fit item 1)
          $100.00 x 1461/2922 = $50.00, cut to $0.00 by the $450.00 limit

      """
  })
}

test "a bill that just reaches the limit isn't said to be cut" {
  with_server(() => {
    (ann, cy) = scene.add_held_home()
    _ = add_approved(cy, "bill", "B-900.01", [job(ann.carpet, 900.01, "2027-02-26")])
    expect ann.final_letter().ends_with("$900.01 x 1461/2922 = $450.00\n")
  })
}

test "the final letter also gives the first statement's balance" {
  with_server(() => {
    (ann, cy, _) = scene.add_estimated_home()
    ann.damage_door()
    _ = add_approved(cy, "bill", "B-2400", [job(ann.door, 2400, "2027-02-26")])
    _ = ann.hold()
    _ = add_approved(cy, "bill", "B-800", [job(ann.carpet, 800, "2027-02-26")])
    expect ann.final().json_at("totals")
      == `{"held":0.00,"deductions":400.00,"refund":0.00,"balance_owed":400.00}`
    expect ann.final_letter().contains("""
      Balance owed         $400.00
      That's on top of the $200.00 owed on the first statement.
      """)
  })
}

fn Home.record_carpet(self, by: TestClient, stage: Str, condition: Str, note: Str) {
  finding = json.object().put("item_id", @carpet).put("condition", condition).put("note", note)
  body = `{"stage":"` + stage + `","findings":[` + finding.finish() + "]}"
  expect by.post("/leases/{@lease}/inspections", body).status() == 201
}

test "a move-in record that was entered late says when, before its note" {
  with_server(() => {
    (starts_on, line) = each(
      ("2027-02-14", "  Move-in: good, says the landlord, entered 2027-03-01 (New)"),
      ("2027-02-15", "  Move-in: good, says the landlord (New)"),
    )
    ann = scene.add_carpet_home(move_in: none)
    ann.start_on(starts_on)
    ann.record_carpet(landlord(), "move_in", "good", "New")
    _ = add_approved(add_contractor(), "bill", "B-1", [job(ann.carpet, 900, "2027-02-24")])
    expect ann.letter().lines().has(line)
    expect ann.settle().json_at("totals.deductions") == "450.00" and ann.letter().lines().has(line)
  })
}

test "the day that's given is that of the record which the letter shows" {
  with_server(() => {
    ann = scene.add_carpet_home()
    ann.start_on("2027-02-19")
    scene.set_clock("2027-03-09T12:00:00Z")
    ann.record_carpet(ann.tenant, "move_in", "good", "")
    expect not ann.letter().contains("entered")
    ann.record_carpet(ann.tenant, "move_in", "damaged", "")
    expect ann.letter().contains("  Move-in: damaged, says the tenant, entered 2027-03-09\n")
    expect ann.letter().count("entered") == 1
  })
}

test "a letter that an earlier build settled doesn't gain the day" {
  with_server(() => {
    ann = scene.add_carpet_home(move_out: "good")
    report = ann.statement().body.replace(`"is_late"`, `"settled_on":"2027-03-01","is_late"`)
    scene.expect_accepted(
      "insert into settlement values ({ann.lease}, '2027-03-01', 1000, 0, 1000, 0, {report})"
    )
    expect ann.letter().contains("Settled on 2027-03-01") and not ann.letter().contains("entered")
    expect ann.statement().body == report
  })
}

test "a padded note is shown with one space, and the totals still line up" {
  with_server(() => {
    ann = scene.add_carpet_home()
    note = "Old" + " ".repeat(40) + "Refund"
    ann.record_carpet(ann.tenant, "move_out", "worn", note)
    lines = ann.letter().lines().map(line => "{line}")
    expect lines.has("  Disputed: worn, says the tenant (Old Refund)")
    expect lines[5..9].join("\n") == """
      Deposit            $1,000.00
      Deductions             $0.00
      Refund             $1,000.00
      Balance owed           $0.00
      """
    expect ann.statement().text_at("items.0.comparison.dispute.note") == note
  })
}

test "a note can't be padded with blank Braille cells or fillers, even in a settled letter" {
  with_server(() => {
    ann = scene.add_carpet_home()
    blank = each("\u{2800}", "\u{3164}", "\u{ffa0}", "\u{115f}", "\u{1160}")
    note = "Old" + each(" ", "") + blank.repeat(40) + "Refund $1,000.00"
    ann.record_carpet(ann.tenant, "move_out", "good", note)
    for is_settled in [false, true] {
      if is_settled { expect ann.settle(waive_unbilled: true).status() == 201 }
      expect ann.letter().lines().has("  Disputed: good, says the tenant (Old Refund $1,000.00)")
      expect ann.statement().text_at("items.0.comparison.dispute.note") == note
    }
  })
}

// How far a lease has got, and how many typed texts its letters then show.
table Outcome | typed_texts: Int {
  draft       | 15
  settled     | 15
  held        | 32
}

// Returns the letters of a lease that has this between two words wherever someone can type.
fn letter_with(gap: Str, outcome: Outcome) -> Text {
  typed = "x{gap}y"
  var written = ""
  with_server(() => {
    home = scene.add_home_in(typed, typed)
    item = json.object().put("room", typed).put("name", typed).put("installed_on", "2023-02-20")
    added = landlord()
      .post("/apartments/{home.apartment}/items", item.put("useful_life_months", 96).finish())
    ann = Home { ..home, carpet: added.int_at("id") }
    ann.record_carpet(landlord(), "move_in", "good", typed)
    ann.record_carpet(landlord(), "move_out", "destroyed", typed)
    ann.record_carpet(ann.tenant, "move_out", "worn", typed)
    _ = scene.move_out(ann.lease, "2027-02-20")

    cy = add_contractor(typed)
    for (kind, day) in [("bill", "2027-02-22"), ("estimate", "2027-02-23")] {
      _ = add_approved(cy, kind, typed, [Job { ..job(ann.carpet, 900, day), description: typed }])
    }

    if outcome == :settled { expect ann.settle(true, true).status() == 201 }
    if outcome == :held {
      expect ann.hold(true, true).status() == 201
      _ = add_approved(cy, "bill", "{typed}2", [Job { ..job(ann.carpet, 90), description: typed }])
      written = ann.final_letter()
    }

    expect ann.statement().text_at("tenant") == typed
    written += ann.letter()
  })

  written
}

// Each of these is a blank on the page, or takes no room between two blanks.
table Blank          | text: Str {
  space              | " "
  tab                | "\t"
  line_break         | "\r\n"
  no_break           | "\u{a0}"
  wide               | "\u{3000}"
  separator          | "\u{2028}"
  escape             | "\u{1b}"
  direction          | "\u{202e}"
  around_zero_width  | " \u{200b} "
  around_soft_hyphen | " \u{ad} "
  braille            | "\u{2800}"
  filler             | "\u{3164}"
  narrow_filler      | "\u{ffa0}"
  consonant_filler   | "\u{115f}"
  vowel_filler       | "\u{1160}"
  null_notehead      | "\u{1d159}"
  full_hieroglyph    | "\u{13441}"
  half_hieroglyph    | "\u{13442}"
}

type Gap = List<Blank> where 1 <= it.size <= 30

test "any run of blanks, in any text that someone typed, is one space in the letter" (
  gap: Gap,
  outcome: Outcome,
) {
  letter = letter_with(gap.map(blank => blank.text).join(""), outcome)
  expect letter == letter_with(" ", outcome) and letter.count("x y") == outcome.typed_texts
}

test "a note that's all blanks is left out" (gap: Gap) {
  expect aside(gap.map(blank => blank.text).join("")) == ""
}

// A soft hyphen is inside a word, and is a hyphen if it's printed at all.
test "no invisible character in Unicode can push a word along the line" {
  for code in 0..0x110000 {
    c = Char.of(u32(code)) else continue
    if not unicode.is_default_ignorable(c) or c == '\u{ad}' { continue }
    expect unicode.display_width(typed("x{c}{c}{c}y")) <= 3
  }
}

expect typed("car\u{ad}pet \u{2803}\u{2801} 한글") == "car\u{ad}pet \u{2803}\u{2801} 한글"
expect typed("café\r\nRefund\u{2028}\u{1b}$9") == "café Refund $9"
expect typed("  👩\u{200d}🔧  ") == " 👩\u{200d}🔧 "
