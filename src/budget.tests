import ./reader { parse }

// A budget for 1,000 units of work, with a lower bound of 8 bytes.
fn with_pins(pin_count: Size) -> Budget {
  list = List.filled_by(pin_count, id => "b{id} 1 1 {id} {id} at 0\n").join("")
  Budget(parse(list), 8, 1_000)
}

test "a search stops when its plan meets the lower bound" {
  expect with_pins(0).should_stop(8) and not with_pins(0).should_stop(9)
}

test "a search stops when its work runs out" {
  var budget = with_pins(0)
  budget.charge_lift(10)
  budget.charge_sort(90)
  budget.charge_looks(49)
  expect not budget.should_stop(9)
  budget.charge_looks(1)
  expect budget.should_stop(9)
}

test "a search in rows stops when its overhead comes to as much as its work may" {
  var budget = with_pins(0)
  budget.charge_looks(999)
  budget.charge_groups(1_999)
  expect not budget.should_stop(9)
  budget.charge_groups(1)
  expect budget.should_stop(9)
}

test "a search on sorted lists stops when long lives, partners and climbs come to that much" {
  var budget = with_pins(0)
  budget.charge_eras(8)
  budget.charge_partners(1_000_000, 127)
  expect budget == with_pins(0)

  budget.charge_eras(8 + 25)
  budget.charge_partners(50, 128)
  budget.charge_revisits(24)
  expect not budget.should_stop(9)
  budget.charge_revisits(1)
  expect budget.should_stop(9)
}

test "a climb only uses up work among more pins than rows take" {
  pin_count = each(32, 33)
  var budget = with_pins(pin_count)
  budget.charge_looks(996)
  budget.charge_revisits(1)
  expect budget.should_stop(9) == (pin_count == 33)
}
