// Divides a weighed mass into dry ore and water.
import ./units { Grade, Kilograms, TooLarge, is_rounded, whole_grade }

pub type Mass {
  pub readonly wet_kg: Kilograms,
  pub readonly dry_kg: Kilograms,
  pub readonly water_kg: Kilograms,
}
  // No kilogram is lost or invented.
  claim @dry_kg + @water_kg == @wet_kg

// Moisture is a percentage of the wet mass.
internal fn Mass.split(wet_kg: Kilograms, moisture: Grade) -> Mass {
  claim result.wet_kg == wet_kg
  claim is_rounded(result.dry_kg, wet_kg * (10_000_000 - moisture.units), 10_000_000)

  // Only the dry mass is rounded. If the water were too, a half would be counted twice.
  dry_kg = wet_kg.mul_div(whole_grade - moisture.units, whole_grade, :half_up) else never
  Mass { wet_kg, dry_kg, water_kg: wet_kg - dry_kg }
}

internal fn Mass.zero() -> Mass { Mass { wet_kg: 0, dry_kg: 0, water_kg: 0 } }

internal fn Mass.plus(self, other: Mass) -> Mass {
  wet_kg = @wet_kg.checked_add(other.wet_kg) else fail TooLarge {}
  Mass { wet_kg, dry_kg: @dry_kg + other.dry_kg, water_kg: @water_kg + other.water_kg }
}
