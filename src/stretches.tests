import ./district { Targets }
import ./sketch { junction, pipe, sketch }

// The stretches that start along S-A, as their junctions' names, if all but `refused` are accepted.
fn offered(town: Network, refused: Str = "", targets: Targets = Targets {}) -> List<Text> {
  var found = List<Text>()
  start = Start { junction: junction(town, "S"), pipe: pipe(town, "S-A") }
  each_flush(District.new(town, targets), town.flushed_at_start(), start, 9, flush => {
    found.push(flush.stretch.junctions.map(id => town.junctions[id].name).join(""))
    if found.last() == refused { :refused } else { :accepted }
  })

  found
}

test "a stretch passes hydrants only while it's within the target length" {
  town = sketch("S-A A-B B-C", hydrants: "A B C")
  expect offered(town) == ["SA", "SAB"]
  expect offered(town, targets: Targets { stretch_length: 3000 }) == ["SA", "SAB", "SABC"]
  expect offered(town, refused: "SA") == ["SA"]
}

test "a stretch goes as far as it must to reach a hydrant that's strong enough" {
  expect offered(sketch("S-A/8 A-B B-C C-D", hydrants: "A B=783 D=784")) == ["SABCD"]
}

test "a stretch uses a clean pipe only to reach a hydrant" {
  expect offered(sketch("S-A A-B*", hydrants: "B")) == ["SAB"]
  expect offered(sketch("S-A A-B*", hydrants: "A B")) == ["SA"]
}

test "a stretch never carries its sediment into a pipe where the water is too slow" {
  expect offered(sketch("S-A A-B/8*", hydrants: "B")) == []
}

test "a stretch doesn't end where another source would feed it" {
  expect offered(sketch("S-A A-B B-T", valves: "A-B@B", hydrants: "B")) == []
}
