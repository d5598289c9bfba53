// The amounts that an inventory is made of. All of them are exact decimals.

// Kilograms of CO2e, to the gram.
pub type Kg = Decimal(3)

// A billion tonnes is more than any company emits, and keeps every amount within 15 digits, which
// any reader of JSON takes exactly.
pub type Emissions = Kg where 0 <= it <= 1_000_000_000_000

pub type Thousandths = Decimal(3)
pub type Quantity = Thousandths where 0 <= it <= 1_000_000_000_000

// Kilograms of CO2e for one unit.
pub type HundredMillionths = Decimal(8)
pub type Factor = HundredMillionths where 0 <= it <= 1_000_000

pub type Unit = Text where 1 <= it.size <= 40 and not it.is_blank()

// Where to find a source document, such as an invoice's number.
pub type Document = Text where 1 <= it.size <= 200 and not it.is_blank()

// Rounds to the nearest gram. Returns none if that's over a billion tonnes.
pub fn emissions_of(quantity: Quantity, factor: Factor) -> Emissions? {
  claim (result is none)
    == (quantity.units * factor.units > 1_000_000_000_000_000 * 100_000_000 + 50_000_000)
  claim if result is some(kg) {
    (kg.units * 100_000_000 - quantity.units * factor.units).abs() <= 50_000_000
  }

  grams = try quantity.units.mul_div(factor.units, 100_000_000, :half_even)
  Emissions.of(Kg.units(grams))
}

expect emissions_of(1_200, 2.51279) == 3_015.348
expect emissions_of(0.001, 0.5) == 0 and emissions_of(0.003, 0.5) == 0.002
expect emissions_of(1_000_000_000_000, 1) == 1_000_000_000_000
expect emissions_of(1_000_000_000_000, each(1.00000001, 1_000_000)) is none
