// Works out the sales tax on a bill or an estimate, and on each of its lines.
import ./units { Amount, Usd }

pub type Percent = Decimal(3)
pub type TaxPercent = Percent where 0 <= it <= 30

// A percent's units are thousandths, so this many of them are 100%.
const whole = 100_000

// The tax on some cents, to the nearest one. Half a cent goes up.
spec fn nearest_cents(cents: Int, percent: TaxPercent) -> Int {
  (cents * percent.units + 50_000) / 100_000
}

spec fn whole_cents(cents: Int, percent: TaxPercent) -> Int { cents * percent.units / 100_000 }

pub fn nearest(amount: Usd, percent: TaxPercent) -> Usd {
  proved require amount >= 0
  claim result.units == nearest_cents(amount.units, percent)

  amount.mul_div(percent.units, whole, :half_up) else never
}

fn rounded_down(amount: Amount, percent: TaxPercent) -> Amount {
  claim result.units == whole_cents(amount.units, percent)

  amount.mul_div(percent.units, whole, :down) else never
}

// What the lines cost in cents, with the tax on their sum.
pub spec fn billed_cents(amounts: [Amount], percent: TaxPercent) -> Int {
  subtotal = amounts.sum(amount => amount.units)
  subtotal + nearest_cents(subtotal, percent)
}

// The least total that a document with these lines may have.
pub fn least_total(amounts: [Amount], percent: TaxPercent) -> Usd {
  claim result.units == billed_cents(amounts, percent)

  subtotal = amounts.sum(amount => amount)
  subtotal + nearest(subtotal, percent)
}

// Returns each line's tax. Rounding each to the nearest cent can make the lines cost more than the
// total, so a tax is only rounded up while the total has a cent to spare.
pub fn on_lines(amounts: [Amount], percent: TaxPercent, total: Amount) -> List<Amount> {
  proved require billed_cents(amounts, percent) <= total.units
  claim result.size == amounts.size

  // The portions, with their tax, never add up to more than the total.
  spec room = total.units - amounts.sum(amount => amount.units)
  claim result.sum(tax => tax.units) <= room

  // If that allows it, every tax is to the nearest cent. If not, no more is cut than has to be.
  spec wanted = amounts.map(amount => nearest_cents(amount.units, percent))
  claim if wanted.sum() <= room { result.map(tax => tax.units) == wanted }
  claim result.sum(tax => tax.units) == min(wanted.sum(), room)

  // Nobody is taxed for another's line, so a tax is only ever lowered, and only to a whole cent.
  spec floors = amounts.map(amount => whole_cents(amount.units, percent))
  claim every at in 0..amounts.size { floors[at] <= result[at].units <= wanted[at] }

  proof rounding_down_fits(amounts, percent)
  var taxes = List<Amount>()
  var spare = total - amounts.sum(amount => amount + rounded_down(amount, percent))
  for at, amount in amounts {
    invariant spare >= 0 and taxes.sum(tax => tax.units) + spare.units + floors[at..].sum() == room
    invariant taxes.sum(tax => tax.units) == min(wanted[..at].sum(), room - floors[at..].sum())

    least = rounded_down(amount, percent)
    tax = min(nearest(amount, percent), least + spare)
    taxes.push(tax)
    spare -= tax - least
  }

  taxes
}

proof fn rounding_down_fits(amounts: [Amount], percent: TaxPercent) {
  claim amounts.sum(amount => whole_cents(amount.units, percent)) * 100_000
    <= amounts.sum(amount => amount.units) * percent.units

  if amounts.size > 0 { rounding_down_fits(amounts[..amounts.size - 1], percent) }
}
