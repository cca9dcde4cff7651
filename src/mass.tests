fn parts(wet_kg: Kilograms, moisture: Grade) -> (Int, Int) {
  mass = Mass.split(wet_kg, moisture)
  (mass.dry_kg, mass.water_kg)
}

test "moisture is a share of the wet mass" {
  expect parts(2_500_000, 33.2) == (1_670_000, 830_000)
  expect parts(1000, 0) == (1000, 0)
  expect parts(1000, 100) == (0, 1000)
}

test "an exact half kilogram counts as dry, and only once" {
  expect parts(1001, 50) == (501, 500)
  expect parts(1001, 50.00001) == (500, 501)
}

test "the largest weight splits exactly" {
  expect parts(Int.max_value(), 50) == (1 << 62, (1 << 62) - 1)
}
