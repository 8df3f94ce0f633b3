// Puts each valve back as soon as the flushes can do without it, so that the network isn't left
// weakened. A valve that turns out never to have been needed isn't turned at all.
import ./blocks { fed_group }
import ./district { District }
import ./flow
import ./network { Network, PipeFlags, PipeId }
import ./plan { Stage }
import ./supply
import ./valves { Setting, Turn }

// Works backward. A valve that's back by the next stage can be put back one stage sooner without an
// extra turn, as long as that stage still works.
pub fn restore_early(district: District, edit stages: List<Stage>) {
  cleaned_by = cleaning_stages(district.network, stages)
  var next = valves.starting_setting(district.network)
  for index in reverse 0..stages.size {
    is_clean = PipeFlags.filled_by(cleaned_by.items, cleaner => cleaner < index)
    spare = restoring_turns(district.network, stages[index].setting, next)
    next = with_spares_restored(district, is_clean, stages[index], spare)
    stages[index].setting = next
  }
}

// The stage's setting, without any turned valve that it can spare, unless `kept` has it turned too.
pub fn trimmed(
  district: District,
  is_clean: PipeFlags,
  take stage: Stage,
  kept: Setting,
) -> Setting {
  // Putting one valve back can free another that was tried before it.
  loop {
    spare = doubtful_turns(district.network, is_clean, stage, kept)
    setting = with_spares_restored(district, is_clean, stage, spare)
    if setting.items == stage.setting.items { return setting }
    stage.setting = setting
  }
}

fn restoring_turns(network: Network, setting: Setting, next: Setting) -> List<Turn> {
  valves.turns_between(setting, next).filter(turn => turn.to == turn.valve.start)
}

// Trying a turn is slow, so this leaves out those that would plainly bring water through a dirty
// pipe.
fn doubtful_turns(
  network: Network,
  is_clean: PipeFlags,
  stage: Stage,
  kept: Setting,
) -> List<Turn> {
  turns = restoring_turns(network, stage.setting, kept)
  if turns.is_empty() { return turns }

  is_open = valves.open_pipes(network, stage.setting)
  anchors = flow.find_anchors(network, is_open, stage.flush.hydrant.at)
  has_water = supply.reached(network, is_open)
  groups = blocks.clean_groups(network, is_open, is_clean)
  turns.filter(turn => {
    pipe = turn.valve.pipe
    ends = [pipe.from, pipe.to]
    would_flow = turn.to == :open
      and pipe.valves.all(valve => valve == turn.valve or stage.setting[valve] == :open)
      and ends.all(end => has_water[end])
      and anchors[pipe.from] != anchors[pipe.to]
    not would_flow or (is_clean[pipe] and ends.all(end => groups[end] == fed_group))
  })
}

fn with_spares_restored(
  district: District,
  is_clean: PipeFlags,
  stage: Stage,
  take spare: List<Turn>,
) -> Setting {
  // Most can go back, so they're tried in groups, and a group that fails is halved.
  var setting = stage.setting, groups: List<List<Turn>> = [spare]
  while groups.pop() is some(group) {
    if group.is_empty() { continue }
    var trial = copy setting
    for turn in group { trial[turn.valve] = turn.to }
    if district.can_flush(trial, is_clean, stage.flush) {
      setting = trial
    } else if group.size > 1 {
      groups.push(group[group.size / 2..])
      groups.push(group[..group.size / 2])
    }
  }

  setting
}

// The first stage that flushes each pipe, or -1 if it starts flushed.
fn cleaning_stages(network: Network, stages: [Stage]) -> SideTable<PipeId, Int> {
  var cleaned_by = SideTable<PipeId, Int>.filled_by(network.pipes, pipe => if pipe.starts_flushed {
    -1
  } else {
    stages.size
  })

  for index, stage in stages {
    for pipe in stage.flush.stretch.pipes { cleaned_by[pipe] = min(cleaned_by[pipe], index) }
  }

  cleaned_by
}
