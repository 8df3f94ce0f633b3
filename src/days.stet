// Shares the flushes out among days, in order, and chooses where the valves stand for each.
import ./cards
import ./district { District }
import ./fitting
import ./network { PipeFlags }
import ./plan { Stage }
import ./tidying
import ./valves { Setting }
import ./workday { Load, Workday }

// A stage, and the pipes that are clean before it.
type Job { stage: Stage, is_clean: PipeFlags }

// One day's work so far. Valves stay where a flush leaves them, since that costs no more than
// putting them back at once, and may save turning them again.
type Shift { day: Workday, jobs: List<Job> }

// Each stage has to fit in a day by itself, and to need every valve that it turns.
pub fn divide(district: District, day: Workday, stages: [Stage]) -> List<List<Stage>> {
  var shifts = List<Shift>(), is_clean = district.network.flushed_at_start()
  for stage in stages {
    job = Job { stage, is_clean }
    if not (edit shifts.last() is some(today) and today.add_or_end(district, job)) {
      shifts.push(Shift { day, jobs: [job] })
    }

    for pipe in stage.flush.stretch.pipes { is_clean[pipe] = true }
  }

  if edit shifts.last() is some(today) { today.tidy(district) }
  shifts.map(shift => shift.jobs.map(job => job.stage))
}

// Tidying may free some time, so the day only ends if the job doesn't fit after that.
fn Shift.add_or_end(edit self, district: District, job: Job) -> Bool {
  if @try_add(district, job) { return true }
  @tidy(district)
  @try_add(district, job)
}

fn Shift.try_add(edit self, district: District, job: Job) -> Bool {
  @jobs.push(Job { ..job, stage: carried_on(district, @jobs[@jobs.size - 1].stage.setting, job) })
  if @day.allows(@load(district)) { return true }
  _ = @jobs.pop()
  false
}

// The job's stage, with whichever setting is found to turn the fewest more valves. That's never
// more than its own setting would.
fn carried_on(district: District, setting: Setting, job: Job) -> Stage {
  flush = job.stage.flush
  if district.can_flush(setting, job.is_clean, flush) { return Stage { flush, setting } }

  next = fitting.setting_from(district, setting, job.is_clean, flush) else return job.stage
  moved = valves.count_moved(district.network, setting, next)
  if valves.count_moved(district.network, setting, job.stage.setting) < moved { return job.stage }
  Stage { flush, setting: next }
}

// The day's work and water, if it ended now.
fn Shift.load(self, district: District) -> Load {
  network = district.network
  var load = Load {}, setting = valves.starting_setting(network)
  for job in @jobs {
    flushing = cards.flushing_load(network, district.targets.turnovers, job.stage.flush)
    moved = valves.count_moved(network, setting, job.stage.setting)
    load = load.plus(@day.card_load(flushing, 2 * moved))
    setting = job.stage.setting
  }

  load
}

// Puts each valve back after the last flush that needs it. The first job needs all of its own, and
// has to stay as it is, since that's what didn't fit in the day before.
fn Shift.tidy(edit self, district: District) {
  var next = valves.starting_setting(district.network)
  for index in reverse 1..@jobs.size {
    edit job = @jobs[index]
    next = tidying.trimmed(district, job.is_clean, job.stage, next)
    job.stage.setting = next
  }
}
