import ./samples { payment, refund }
import ./units { TooLarge }

const most = Usd.units(Int.max_value())

test "what's been paid is the buyer's payments less the seller's" {
  expect net_paid([]) == 0
  expect net_paid([payment("1", 100), refund("2", 30.5), payment("3", 100)]) == 169.5
  expect net_paid([payment("1", 0.01), refund("2", 5)]) == -4.99
}

test "payments are refused only if what they come to doesn't fit" {
  expect net_paid([payment("1", most), payment("2", 0.01)]) fails TooLarge {}
  expect net_paid([refund("1", most), refund("2", most)]) fails TooLarge {}
  expect net_paid([payment("1", most), payment("2", most), refund("3", most)]) == most
}

test "a balance that doesn't fit is refused" {
  expect balance_of(0, -most) == most
  expect balance_of(0.01, -most) fails TooLarge {}
  expect balance_of(-0.02, most) fails TooLarge {}
}
