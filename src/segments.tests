import ./sketch { sketch }

test "a pipe is only as operable as its valves" {
  town = sketch(
    "S-A A-B B-C C-D D-E",
    valves: "A-B@A:broken B-C@B:broken B-C@C C-D@C:closed:broken C-D@D D-E@D:closed",
  )
  segments = Segments.new(town)
  expect segments.control.items == [:stuck_open, :stuck_open, :operable, :stuck_closed, :operable]
  expect segments.number.items == [0, 0, 0, 1, 2, 3]
  expect segments.count() == 4
}

test "a pipe has a bypass if no other pipe on its loop can be closed" {
  loops = "S-A A-B B-C C-A C-D D-E E-F F-D"
  expect Segments.new(sketch(loops, valves: "E-F@E B-C@C:broken")).has_bypass.items
    == [false, true, true, true, false, false, true, false]
}

test "a way between two sources is a loop too" {
  expect Segments.new(sketch("S-A A-T A-B")).has_bypass.items == [true, true, false]
}
