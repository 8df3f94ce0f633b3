// What the working valves can't change. A segment is a group of junctions that are joined by pipes
// that can't be closed.
import ./network { JunctionId, Network, Pipe, PipeFlags, PipeId }

pub type Control = stuck_open | stuck_closed | operable

pub type Segments {
  pub readonly control: SideTable<PipeId, Control>,
  // Whether pipes that can't be closed lead around a pipe, or to a source from each of its ends.
  // Its flow would always be divided, so it can't be part of a stretch.
  pub readonly has_bypass: PipeFlags,
  pub readonly number: SideTable<JunctionId, Size>,
  // The junctions in each segment, by its number.
  pub readonly members: List<List<JunctionId>>,
}

// All the sources are in this segment. The others are numbered after it, with no gaps.
pub const source_segment = 0

// A junction's place in a spanning tree of its segment.
data Branch { segment: Size, depth: Int, parent_pipe: PipeId? }
type Forest = SideTable<JunctionId, Branch?>

pub fn Segments.new(network: Network) -> Segments {
  with_control(network, SideTable.filled_by(network.pipes, pipe => control_of(network, pipe)))
}

pub fn Segments.count(self) -> Size { @members.size }

pub fn Segments.stuck_open(self) -> PipeFlags {
  PipeFlags.filled_by(@control.items, each => each == :stuck_open)
}

// These pipes, and those that can't be closed.
pub fn Segments.stuck_open_or(self, pipes: [PipeId]) -> PipeFlags {
  var is_open = @stuck_open()
  for pipe in pipes { is_open[pipe] = true }
  is_open
}

// The junctions in the same segment as this one.
pub fn Segments.around(self, junction: JunctionId) -> [JunctionId] { @members[@number[junction]] }

// The segments that there would be if the pipes that `should_split` picks could be closed.
pub fn Segments.split_at(self, network: Network, should_split: fn(PipeId) -> Bool) -> Segments {
  var control = copy @control
  for id: PipeId, _ in network.pipes {
    if control[id] == :stuck_open and should_split(id) { control[id] = :operable }
  }

  if control.items == @control.items { self } else { with_control(network, control) }
}

// For each junction, the pipe that all its water comes through before any valve is turned, if any.
pub type SoleFeeds = SideTable<JunctionId, PipeId?>

pub fn sole_feeds(network: Network) -> SoleFeeds {
  var control = SideTable<PipeId, Control>.filled(network.pipes, :stuck_open)
  for valve in network.valves {
    if valve.start == :closed { control[valve.pipe] = :stuck_closed }
  }

  has_bypass = with_control(network, control).has_bypass
  var forest = Forest.filled(network.junctions, none)
  grow(network, control, edit forest, network.sources(), source_segment)
  SoleFeeds.filled_by(forest.items, branch => {
    pipe = try branch?.parent_pipe
    if has_bypass[pipe] { none } else { pipe }
  })
}

fn with_control(network: Network, take control: SideTable<PipeId, Control>) -> Segments {
  var forest = Forest.filled(network.junctions, none)
  grow(network, control, edit forest, network.sources(), source_segment)
  var count: Size = source_segment + 1
  for id: JunctionId, _ in network.junctions {
    if forest[id] is not none { continue }
    grow(network, control, edit forest, [id], count)
    count += 1
  }

  branches = SideTable<JunctionId, Branch> {
    items: forest.items.map(branch => branch else panic("every junction is in a tree")),
  }

  var has_bypass = PipeFlags.filled(network.pipes, false)
  for id: PipeId, pipe in network.pipes {
    is_in_tree = branches[pipe.from].parent_pipe == id or branches[pipe.to].parent_pipe == id
    if control[id] == :stuck_open and not is_in_tree {
      mark_loop(network, branches, id, edit has_bypass)
    } else if control[id] != :stuck_open {
      has_bypass[id] = branches[pipe.from].segment == branches[pipe.to].segment
    }
  }

  number = SideTable<JunctionId, Size>.filled_by(branches.items, branch => branch.segment)
  var members = List.filled(count, List<JunctionId>())
  for id: JunctionId, _ in network.junctions { members[number[id]].push(id) }
  Segments { control, has_bypass, number, members }
}

fn control_of(network: Network, pipe: Pipe) -> Control {
  if pipe.valves.any(valve => valve.is_broken and valve.start == :closed) { return :stuck_closed }
  if pipe.valves.all(valve => valve.is_broken) { :stuck_open } else { :operable }
}

fn grow(
  network: Network,
  control: SideTable<PipeId, Control>,
  edit forest: Forest,
  roots: [JunctionId],
  segment: Size,
) {
  var waiting = Deque<(JunctionId, Int)>()
  for root in roots {
    forest[root] = Branch { segment, depth: 0, parent_pipe: none }
    waiting.push_back((root, 0))
  }

  while waiting.pop_front() is some((junction, depth)) {
    for pipe in junction.pipes {
      next = network.pipes[pipe].other_end(junction)
      if control[pipe] == :stuck_open and forest[next] is none {
        forest[next] = Branch { segment, depth: depth + 1, parent_pipe: pipe }
        waiting.push_back((next, depth + 1))
      }
    }
  }
}

// Marks a pipe that isn't in the tree, and the tree's pipes between its two ends.
fn mark_loop(
  network: Network,
  branches: SideTable<JunctionId, Branch>,
  closing: PipeId,
  edit has_bypass: PipeFlags,
) {
  has_bypass[closing] = true
  var deeper = closing.from, other = closing.to
  while deeper != other {
    if branches[deeper].depth < branches[other].depth { swap(edit deeper, edit other) }
    pipe = branches[deeper].parent_pipe else return  // Each end has led to a different source.
    has_bypass[pipe] = true
    deeper = network.pipes[pipe].other_end(deeper)
  }
}
