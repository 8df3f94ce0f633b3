import random
import ./generators { random_mesh }

// What it costs to cut around these junctions, or none if that crosses a pipe that's stuck open.
fn cost(town: Network, links: Links, is_near: JunctionFlags) -> Int? {
  var total = 0
  for id: PipeId, pipe in town.pipes {
    (one, other) = (is_near[pipe.from], is_near[pipe.to])
    if links[id] == :stuck_open and one != other { return none }
    if (links[id] == :closable and one != other) or (links[id] == :closed and (one or other)) {
      total += 1
    }
  }

  total
}

test "of all the cheapest cuts, it finds the one with the fewest junctions on the near side" {
  for seed in 0..3_000 {
    town = random_mesh(seed)
    var rng = random.new(~seed)
    kinds: List<Link> = [:absent, :closed, :closed, :closable, :closable, :closable, :stuck_open]
    links = Links.filled_by(town.pipes, _ => kinds[rng.below(kinds.size)])
    starts = List.filled_by(rng.between(1, 3), _ => JunctionId(rng.below(town.junctions.size)))

    var cuts = List<(Int, Int, List<Bool>)>()
    for bits in 0..1 << town.junctions.size {
      is_near = JunctionFlags {
        items: List.filled_by(town.junctions.size, at => ((bits >> at) & 1) == 1),
      }

      if starts.all(start => is_near[start]) and cost(town, links, is_near) is some(total) {
        cuts.push((total, is_near.items.count(each => each), is_near.items))
      }
    }

    expect near_side(town, links, starts).items == cuts.min()?.2
  }
}
