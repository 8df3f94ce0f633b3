import math { pi }

test "the flows needed match the trade's tables, rounded up" {
  expect flow_needed(4, 2.5) == 98
  expect flow_needed(6, 5) == 441
  expect flow_needed(8, 5) == 784
  expect flow_needed(12, 3) == 1058
}

test "a flow that's just short doesn't scour" {
  expect scours(441, 6, 5) and speed(441, 6) == 5
  expect not scours(440, 6, 5) and speed(440, 6) == 4.99
  expect not scours(0, 0.25, 0.01)
}

test "a speed is just under the flow divided by the area" (flow: Gpm, diameter: Inches) {
  cubic_feet_per_second = F64(flow) * 231.0 / 1728.0 / 60.0
  exact = cubic_feet_per_second / (pi * (F64(diameter) / 24.0).powi(2))
  expect exact * 0.999999 - 0.01 <= F64(speed(flow, diameter)) <= exact
}

test "volumes and times are rounded up" {
  expect gallons_in(1000, 6) == 1469
  expect gallons_in(1, 0.25) == 1
  expect minutes_to_flush(1000, 2, 500) == 4
  expect minutes_to_flush(1001, 2, 500) == 5
}

test "the largest values don't overflow" {
  expect flow_needed(240, 100) == 14_100_449
  expect minutes_to_flush(gallons_in(1_000_000, 240), 100, 1) > 0
  expect speed(1_000_000, 0.25) > 100
}
