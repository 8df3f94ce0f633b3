// Remembers the stretches from one start that no feed was found for.
//
// The search for a feed is slowest when it fails, and a start may have thousands of stretches that
// all fail because of how they begin.
import ./flow { Route }
import ./hydraulics { Hundredths }
import ./network { PipeId }

// No feed as wide as `width` was found for a stretch that begins with these pipes.
data DeadEnd { pipes: List<PipeId>, width: Hundredths }

pub type DeadEnds { known: List<DeadEnd> = [] }

pub fn DeadEnds.new() -> DeadEnds { DeadEnds {} }

pub fn DeadEnds.rules_out(self, stretch: Route, width: Hundredths) -> Bool {
  @known.any(dead => dead.width <= width and stretch.pipes.starts_with(dead.pipes))
}

// Notes the shortest beginning of the stretch that has no feed either.
pub fn DeadEnds.add(edit self, stretch: Route, width: Hundredths, has_feed: fn(Route) -> Bool) {
  sizes = List.filled_by(stretch.pipes.size - 1, index => index + 1)
  longest_fed = sizes.partition_point(size => has_feed(Route {
    junctions: copy stretch.junctions[..size + 1],
    pipes: copy stretch.pipes[..size],
  }))

  @known.push(DeadEnd { pipes: stretch.pipes[..longest_fed + 1], width })
}
