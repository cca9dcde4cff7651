import ./mass { Mass }
import ./samples { sample_contract }

fn dry_ore(dry_kg: Kilograms, nickel: Grade, iron: Grade) -> Blend {
  Blend { mass: Mass.split(dry_kg, 0), moisture: 0, nickel, impurities: [iron] }
}

fn amounts(lines: [Adjustment]) -> List<Usd> { lines.map(line => line.amount) }

test "ore at the thresholds is worth just its metal" {
  // 1,000 t at 1.8% holds 18 t of nickel, and the buyer pays 19% of $16,000 for each.
  pricing = Pricing.of(dry_ore(1_000_000, 1.8, 18), sample_contract())
  expect pricing.nickel_kg == 18_000
  expect pricing.metal_value == 54_720
  expect pricing.total == 54_720
}

test "clean ore earns no credit, and poor ore pays no bonus back" {
  pricing = Pricing.of(dry_ore(1_000_000, 1.5, 10), sample_contract())
  expect amounts(pricing.bonuses + pricing.penalties) == [0, 0]
  expect pricing.total == 45_600
}

test "parts of a step count pro rata" {
  pricing = Pricing.of(dry_ore(1_000_000, 1.85, 20.5), sample_contract())
  expect amounts(pricing.bonuses) == [1500]
  expect amounts(pricing.penalties) == [1250]
  expect pricing.total == 56_490
}

test "each bonus applies on top of the others" {
  var terms = sample_contract()
  terms.nickel.bonuses.push(Rate { above: 2, step: 0.01, usd_per_dry_tonne: 0.2 })
  expect amounts(Pricing.of(dry_ore(1_000_000, 2.1, 18), terms).bonuses) == [9000, 2000]
}

test "half a cent is rounded up" {
  expect amounts(Pricing.of(dry_ore(10, 1.8, 19), sample_contract()).penalties) == [0.01]
  expect amounts(Pricing.of(dry_ore(10, 1.8, 18.99999), sample_contract()).penalties) == [0]
}

test "penalties beyond the cargo's value aren't hidden" {
  expect Pricing.of(dry_ore(1_000_000, 0.1, 58), sample_contract()).total == -16_960
}

test "an amount that doesn't fit is refused" {
  expect Pricing.of(dry_ore(Int.max_value(), 100, 18), sample_contract()) fails TooLarge {}

  var terms = sample_contract()
  terms.impurities[0].penalty = Rate {
    above: 0,
    step: 0.0001,
    usd_per_dry_tonne: Usd.units(Int.max_value()),
  }

  expect Pricing.of(dry_ore(each(1000, Int.max_value()), 0, 100), terms) fails TooLarge {}
}
