import math { pi }

test "the flows needed match the trade's tables, rounded up" {
  expect flow_needed(4, 2.5) == 98
  expect flow_needed(6, 5) == 441
  expect flow_needed(8, 5) == 784
  expect flow_needed(12, 3) == 1058
}

test "a flow that's just short doesn't scour" {
  expect scours(441, 6, 5) and speed(441, 6) == 5
  expect not scours(440, 6, 5) and speed(440, 6) == 4.99
  expect not scours(0, 0.25, 0.01)
}

test "a speed is just under the flow divided by the area" (flow: Gpm, diameter: Inches) {
  cubic_feet_per_second = F64(flow) * 231.0 / 1728.0 / 60.0
  exact = cubic_feet_per_second / (pi * (F64(diameter) / 24.0).powi(2))
  expect exact * 0.999999 - 0.01 <= F64(speed(flow, diameter)) <= exact
}

test "the flow allowed is rounded down, by the true speed" {
  expect flow_allowed(4, 10) == 391
  expect flow_allowed(4, 12.5) == 489
  expect flow_allowed(0.25, 0.01) == 0

  // A card would show 882 as 10.00 ft/s.
  expect flow_allowed(6, 10) == 881 and speed(882, 6) == 10

  // Taking pi as 355/113 would allow a gallon more here, and 3.1415926 a gallon less.
  expect flow_allowed(7.5, 6.26) == 861
  expect flow_allowed(13.5, 11.16) == 4979
}

test "the flow allowed is the area times the top speed" (diameter: Inches, top: FeetPerSecond) {
  cubic_feet_per_second = pi * (F64(diameter) / 24.0).powi(2) * F64(top)
  exact = cubic_feet_per_second * 60.0 * 1728.0 / 231.0
  expect F64(flow_allowed(diameter, top)) == exact.floor()
}

test "volumes and times are rounded up" {
  expect gallons_in(1000, 6) == 1469
  expect gallons_in(1, 0.25) == 1
  expect minutes_to_flush(1000, 2, 500) == 4
  expect minutes_to_flush(1001, 2, 500) == 5
}

test "the largest values don't overflow" {
  expect flow_needed(240, 100) == 14_100_449
  expect flow_allowed(240, 100) == 14_100_447
  expect minutes_to_flush(gallons_in(1_000_000, 240), 100, 1) > 0
  expect speed(1_000_000, 0.25) > 100
}
