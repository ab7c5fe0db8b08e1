// What follows from a wash's claims.
part of wash

// Whatever the operator has done, a bath's first run is prompted at the bath's own minutes.
pub proof fn first_run_is_as_written(wash: Wash) {
  require not wash.runs.any(run => run.cycle == wash.cycles.size - 1)
  claim if wash.stage is :ready(minutes) { wash.cycles.last()?.bath.minutes == minutes }
}

// A rinse can be too short only if one of its runs was stopped early.
pub proof fn short_rinse_stopped_early(wash: Wash, position: Size) {
  require wash.stage is :finished and wash.cycles.get(position)?.is_too_short == true
  claim any run in wash.runs {
    run.cycle == position
      and run.stopped is not none
      and seconds_recorded(run, wash.is_practice) < run.minutes * 60
  }

  full_runs_add_up(wash.runs, position, wash.is_practice)
}

proof fn full_runs_add_up(runs: [Run], position: Int, is_practice: Bool) {
  claim (any run in runs {
    run.cycle == position and seconds_recorded(run, is_practice) < run.minutes * 60
  })
    or runs.sum(run => if run.cycle == position { seconds_recorded(run, is_practice) } else { 0 })
      >= 60 * runs.sum(run => if run.cycle == position { run.minutes } else { 0 })

  if runs.size > 0 {
    full_runs_add_up(runs[..runs.size - 1], position, is_practice)
  }
}
