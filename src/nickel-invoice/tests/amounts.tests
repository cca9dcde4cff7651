// How a dollar amount may be written.
import server/scenarios
import ../../samples { changed }
import ../main { with_tool }
import ./command { expect_both_refused, expect_lines, run_final }
import ./examples { limited_json, umpired_json }

const overlong_amounts: List<Text> = [
  "200.000",
  "200000.000",
  "16.250",
  "3.000",
  "0.500",
  "1.0000",
  `"200.000"`,
  `"200\u002e000"`,
  "2.000e5",
]

test "a payment with more than two digits after the point is refused" with scenarios {
  (amount, path) = each(("200000.00", "payments[0].usd"), ("71372.88", "payments[1].usd"))
  reason = "cargo: \"{path}\": must have at most 2 digits after the point"
  with_tool(() => {
    for typed in overlong_amounts {
      expect_both_refused(limited_json, changed(umpired_json, amount, typed), reason)
    }
  })
}

test "a price or a rate with more than two digits after the point is refused" with scenarios {
  (amount, path) = each(
    ("16250.00", "nickel.usd_per_tonne"),
    ("3.00", "nickel.bonuses[0].usd_per_dry_tonne"),
    ("0.50", "impurities[0].penalty.usd_per_dry_tonne"),
    ("0.20", "impurities[1].penalty.usd_per_dry_tonne"),
  )

  reason = "contract: \"{path}\": must have at most 2 digits after the point"
  with_tool(() => {
    for typed in overlong_amounts {
      expect_both_refused(changed(limited_json, amount, typed), umpired_json, reason)
    }
  })
}

test "an amount may have fewer digits after the point, and a result more" with scenarios {
  (from, to, balance) = each(
    ("200000.00", "200000", "18,486.19"),
    ("200000.00", "200000.0", "18,486.19"),
    ("200000.00", "2e5", "18,486.19"),
    ("200000.00", "2.00E+05", "18,486.19"),
    ("200000.00", `"200000.00"`, "18,486.19"),
    ("200000.00", "200.00", "218,286.19"),
    ("1.86", "1.860", "18,486.19"),
    ("TT-1", "200.000", "18,486.19"),
    (`"P": 0.006`, `"P": 0.006, "usd": 0.001`, "18,486.19"),
  )

  with_tool(() => {
    ran = run_final(limited_json, changed(umpired_json, from, to))
    expect_lines(ran, ["Total 289,859.07", "Balance owed by the buyer {balance}"])
  })
}

test "a threshold may have more than two digits after the point" with scenarios {
  with_tool(() => {
    ran = run_final(changed(limited_json, "1.80", "1.800000"), umpired_json)
    expect_lines(ran, ["Total 289,859.07", "Balance owed by the buyer 18,486.19"])
  })
}
