// Works out what stops a start, by lifting one limit after another until a flush is found.
//
// The search is limited, so a flush that's found without a limit may keep to it after all. Each one
// is therefore held to all the limits again, and only one that it breaks is blamed.
import ./district { District }
import ./feeds { FeedSearch }
import ./fitting { Misfits }
import ./isolation
import ./network { PipeFlags }
import ./plan { Stage }
import ./reasons { Reason }
import ./start_search { StartSearch }
import ./stretches { Start }
import ./tidying
import ./valves { Setting }

pub type Finding = sound(Stage) | stopped(Reason)

// A district with fewer and fewer of its limits.
pub type Eased { with_widths: List<District>, without_limits: District }

pub fn Eased.new(district: District) -> Eased {
  var with_widths: List<District> = [district.ignoring_days()]
  if district.targets.top_speed is not none {
    with_widths.push(district.ignoring_days_and_top_speed())
  }

  Eased { with_widths, without_limits: district.ignoring_limits() }
}

pub fn examine(district: District, eased: Eased, is_clean: PipeFlags, start: Start) -> Finding {
  setting = valves.starting_setting(district.network)
  search = StartSearch { district, setting, is_clean, start, flushes_wanted: 1 }

  // If the first pipe has no feed of any width, there's no need to lift the limits one by one.
  first_pipe = start.route(district.network)
  if FeedSearch { district, is_clean, stretch: first_pipe, width: 0 }.finds_any() {
    for each in eased.with_widths {
      if StartSearch { ..search, district: each }.first_or_last_resort() is some(found) {
        return judge(district, is_clean, found)
      }
    }
  }

  attempt = StartSearch { ..search, district: eased.without_limits }.first_attempt()
  if attempt.stages.first() is some(found) { return judge(district, is_clean, found) }
  :stopped(if attempt.tried > 0 { :no_single_path } else { :no_hydrant })
}

// Holds a flush that has a single, clean path to the district's limits.
fn judge(district: District, is_clean: PipeFlags, found: Stage) -> Finding {
  flush = district.flush_at(found.flush.hydrant, found.flush.stretch)
  setting = wide_setting(district, is_clean, found) else return :stopped(:too_narrow)
  if not district.scours(flush.flow, flush.stretch.pipes) { return :stopped(:too_fast) }
  stage = Stage { flush, setting }
  day = district.targets.day else return :sound(stage)

  // It may fit with fewer valves, or else with those that it was found with.
  var misfits = Misfits.new()
  if fitting.fit(district, day, is_clean, flush, edit misfits) is :fits(fitted) {
    return :sound(fitted)
  }

  :fits(fitted) = fitting.fit_stage(district, day, stage) else return :stopped(:too_long_for_a_day)
  start = valves.starting_setting(district.network)
  :sound(Stage { ..fitted, setting: tidying.trimmed(district, is_clean, fitted, start) })
}

// The stage's own setting if that gives a wide enough route, or else any other that does.
fn wide_setting(district: District, is_clean: PipeFlags, stage: Stage) -> Setting? {
  if district.is_wide_enough(stage.setting, stage.flush) { return stage.setting }
  isolation.isolate(district, valves.starting_setting(district.network), is_clean, stage.flush)
}
