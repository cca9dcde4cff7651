import ./samples { payment, refund }
import ./units { TooLarge }

const most = Usd.units(Int.max_value())

test "what's been paid is the buyer's payments less the seller's" {
  expect net_paid([]) == 0
  expect net_paid([payment("1", 100), refund("2", 30.5), payment("3", 100)]) == 169.5
  expect net_paid([payment("1", 0.01), refund("2", 5)]) == -4.99
}

test "payments are refused only if what they come to doesn't fit" {
  expect net_paid([payment("1", most), payment("2", 0.01)]) fails TooLarge {}
  expect net_paid([refund("1", most), refund("2", most)]) fails TooLarge {}
  expect net_paid([payment("1", most), payment("2", most), refund("3", most)]) == most
}

test "a balance that doesn't fit is refused" {
  expect balance_of(0, -most) == most
  expect balance_of(0.01, -most) fails TooLarge {}
  expect balance_of(-0.02, most) fails TooLarge {}
}

test "the advance is rounded with a half up, and is nothing if the total is negative" {
  expect advance_on(0.05, 50) == 0.03
  expect advance_on(0.05, 49.9999) == 0.02
  expect advance_on(most, 100) == most
  expect advance_on(each(-0.01, -most), 100) == 0
}

test "what's due now is never negative, and takes back a refund" {
  expect due_of(100, 99.99) == 0.01
  expect due_of(100, each(100, 100.01, most)) == 0
  expect due_of(0, -5) == 5
  expect due_of(0.01, -most) fails TooLarge {}
}
