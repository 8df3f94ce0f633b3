// Puts each valve back as soon as the flushes can do without it, so that the network isn't left
// weakened. A valve that turns out never to have been needed isn't turned at all.
import ./network { Network, PipeFlags, PipeId }
import ./plan { Flush }
import ./stretches { District }
import ./valves { Setting, Turn }

// A flush, and where the valves stand for it.
pub data Stage { flush: Flush, setting: Setting }

// Works backward. A valve that's back by the next stage can be put back one stage sooner without an
// extra turn, as long as that stage still works.
pub fn restore_early(district: District, edit stages: List<Stage>) {
  cleaned_by = cleaning_stages(district.network, stages)
  var next = valves.starting_setting(district.network)
  for index in reverse 0..stages.size {
    is_clean = PipeFlags.filled_by(cleaned_by.items, cleaner => cleaner < index)
    next = with_spares_restored(district, is_clean, stages[index], next)
    stages[index].setting = next
  }
}

// The stage's setting, without any turned valve that it can spare, unless `kept` has it turned too.
pub fn trimmed(
  district: District,
  is_clean: PipeFlags,
  take stage: Stage,
  kept: Setting,
) -> Setting {
  // Putting one valve back can free another that was tried before it.
  loop {
    setting = with_spares_restored(district, is_clean, stage, kept)
    if setting.items == stage.setting.items { return setting }
    stage.setting = setting
  }
}

fn with_spares_restored(
  district: District,
  is_clean: PipeFlags,
  stage: Stage,
  kept: Setting,
) -> Setting {
  spare = valves.turns_between(stage.setting, kept)
    .filter(turn => turn.to == district.network.valves[turn.valve].start)

  // Most can go back, so they're tried in groups, and a group that fails is halved.
  var setting = stage.setting, groups: List<List<Turn>> = [spare]
  while groups.pop() is some(group) {
    if group.is_empty() { continue }
    var trial = copy setting
    for turn in group { trial[turn.valve] = turn.to }
    if district.can_flush(trial, is_clean, stage.flush) {
      setting = trial
    } else if group.size > 1 {
      groups.push(group[group.size / 2..])
      groups.push(group[..group.size / 2])
    }
  }

  setting
}

// The first stage that flushes each pipe, or -1 if it starts flushed.
fn cleaning_stages(network: Network, stages: [Stage]) -> SideTable<PipeId, Int> {
  var cleaned_by = SideTable<PipeId, Int>.filled_by(network.pipes, pipe => if pipe.starts_flushed {
    -1
  } else {
    stages.size
  })

  for index, stage in stages {
    for pipe in stage.flush.stretch.pipes { cleaned_by[pipe] = min(cleaned_by[pipe], index) }
  }

  cleaned_by
}
