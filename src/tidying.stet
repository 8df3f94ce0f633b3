// Puts each valve back as soon as the flushes can do without it, so that the network isn't left
// weakened. A valve that turns out never to have been needed isn't turned at all.
import ./network { Network, PipeFlags, PipeId }
import ./plan { Flush }
import ./supply
import ./valves { Setting, Turn }
import ./widths

// A flush, and where the valves stand for it.
pub data Stage { flush: Flush, setting: Setting }

// Works backward. A valve that's back by the next stage can be put back one stage sooner without an
// extra turn, as long as that stage still works.
pub fn restore_early(network: Network, edit stages: List<Stage>) {
  start = valves.starting_setting(network)
  had_water = supply.supplied_pipes(network, start)
  usual_widths = widths.usual(network)
  cleaned_by = cleaning_stages(network, stages)
  var next = start
  for index in reverse 0..stages.size {
    edit stage = stages[index]
    is_clean = PipeFlags.filled_by(cleaned_by.items, cleaner => cleaner < index)
    spare = valves.turns_between(stage.setting, next).filter(turn => turn.to == turn.valve.start)

    // Most can go back, so they're tried in groups, and a group that fails is halved.
    var groups: List<List<Turn>> = [spare]
    while groups.pop() is some(group) {
      if group.is_empty() { continue }
      var trial = copy stage.setting
      for turn in group { trial[turn.valve] = turn.to }
      if plan.path_violation(network, usual_widths, trial, is_clean, stage.flush) is none
          and supply.keeps_supply(network, trial, had_water) {
        stage.setting = trial
      } else if group.size > 1 {
        groups.push(group[group.size / 2..])
        groups.push(group[..group.size / 2])
      }
    }

    next = stage.setting
  }
}

// The first stage that flushes each pipe, or -1 if it starts flushed.
fn cleaning_stages(network: Network, stages: [Stage]) -> SideTable<PipeId, Int> {
  var cleaned_by = SideTable<PipeId, Int>.filled_by(network.pipes, pipe => if pipe.starts_flushed {
    -1
  } else {
    stages.size
  })

  for index, stage in stages {
    for pipe in stage.flush.stretch.pipes { cleaned_by[pipe] = min(cleaned_by[pipe], index) }
  }

  cleaned_by
}
