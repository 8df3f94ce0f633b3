// Finds the junctions that water can run between without stirring a dirty pipe.
//
// The open pipes are divided into blocks, in which any two pipes lie on a loop together. So water
// that crosses a block flows in all of it. The sources count as joined to each other.
import ./network { JunctionId, Network, PipeFlags, PipeId }

// Two junctions are in one group if open routes join them, and every one of those is clean.
pub type Groups = SideTable<JunctionId, Size>

// The junctions that have water, and get all of it through clean pipes.
pub const fed_group = 0

// A depth-first search came to a junction in this `order`, from the one `above` it, which is itself
// if the search began there. Its `block` is that of the pipe between them, and is named for the
// first junction that the search found in it.
data Place { order: Int, above: JunctionId, block: JunctionId }

const unreached = Int.max_value()

type Blocks { in_order: List<JunctionId>, places: SideTable<JunctionId, Place> }

pub fn clean_groups(network: Network, is_open: PipeFlags, is_clean: PipeFlags) -> Groups {
  Blocks { in_order, places } = Blocks.new(network, is_open)
  var is_dirty = SideTable<JunctionId, Bool>.filled(network.junctions, false)
  for id: PipeId, pipe in network.pipes {
    if not is_open[id] or is_clean[id] { continue }
    (from, to) = (places[pipe.from], places[pipe.to])
    is_dirty[if from.order > to.order { from.block } else { to.block }] = true
  }

  var groups = Groups.filled(network.junctions, fed_group)
  for junction in in_order {
    Place { above, block, .. } = places[junction]
    is_first = is_dirty[block] or (above == junction and not junction.is_source)
    groups[junction] = if is_first { Int(junction) + 1 } else { groups[above] }
  }

  groups
}

fn Blocks.new(network: Network, is_open: PipeFlags) -> Blocks {
  all = List.filled_by(network.junctions.size, index => JunctionId(index))
  var places = SideTable<JunctionId, Place>.filled_by(all, id => Place {
    order: unreached,
    above: id,
    block: id,
  })

  // The search begins at the sources, and then at each junction that it hasn't reached.
  var in_order = List<JunctionId>(), waiting = (all + network.sources()).map(id => (id, id))

  // The earliest junction that a pipe leads to from each, and then from anywhere below it too.
  var earliest = SideTable<JunctionId, Int>.filled_by(network.junctions, each => if each.is_source {
    -1
  } else {
    unreached
  })

  while waiting.pop() is some((junction, above)) {
    if places[junction].order != unreached { continue }
    places[junction] = Place { order: in_order.size, above, block: junction }
    in_order.push(junction)
    for pipe in junction.pipes {
      if not is_open[pipe] { continue }
      next = network.pipes[pipe].other_end(junction)
      earliest[junction] = min(earliest[junction], places[next].order)
      if places[next].order == unreached { waiting.push((next, junction)) }
    }
  }

  for junction in reverse in_order {
    above = places[junction].above
    earliest[above] = min(earliest[above], earliest[junction])
  }

  for junction in in_order {
    above = places[places[junction].above]
    if earliest[junction] < above.order { places[junction].block = above.block }
  }

  Blocks { in_order, places }
}
