// Looks ahead by running the real rules on a copy, so a plan can't disagree with the prompts.
import ./residue
import ./wash { Action, Wash, is_in_turn }

// The step that the wash is waiting for, if doses are as prompted and the shade matches.
pub fn expected_action(wash: Wash) -> Action? {
  claim (result is none) == wash.is_over()
  claim if result is some(action) { is_in_turn(wash, action) and action is not :abandoned }
  claim if result is some(:dosed(grams)) {
    wash.cycles.last() is some(cycle)
      and cycle.bath.doses.get(cycle.grams.size) is some(dose)
      and grams == wash.job.dose_grams(wash.contents().liters, dose)
  }

  match wash.stage {
    :fill => :filled
    :dose => {
      cycle = try wash.current()
      :dosed(wash.job.dose_grams(cycle.liters(), try cycle.next_dose()))
    }
    :ready(_) => :started
    :running => :stopped
    :shade => :judged(:matches)
    :drain => :drained
    :finished | :abandoned => none
  }
}

// When the step that the wash is waiting for is taken, if a run is stopped on time and anything
// else is done at `now`.
pub fn expected_time(wash: Wash, now: Moment) -> Moment {
  if wash.stage is not :running { return now }
  run = wash.runs[wash.runs.size - 1]
  run.started + (if wash.is_practice { 1s } else { 1m }) * run.minutes
}

// The wash as it will end if all goes as expected. Its future runs have their full lengths, so that
// each rinse counts, but their times of day mean nothing.
pub fn forecast(take wash: Wash) -> Wash {
  claim never panics except [residue.Residue.add]
  claim result.job == wash.job
  claim result.stage is :finished or wash.stage is :abandoned

  while expected_action(wash) is some(action) {
    at = expected_time(wash, Moment.epoch())
    wash.apply(action, at) catch _ { panic("the expected action is never out of turn") }
  }

  wash
}
