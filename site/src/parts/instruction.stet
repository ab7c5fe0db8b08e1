// What the operator has to do next, in a few words that can be read from across the aisle.
import messages
import ../rules/batch { Batch }
import ../rules/wash { Wash }
import ./units

table Say             | text: Literal? {
  fill(water: Text)   | `Fill {water}`
  dose(weight: Text)  | `Add {weight}`
  run(time: Text)     | `Run {time}`
  stop(overrun: Text) | `Stop the drum +{overrun}`
  shade               | `Check the shade`
  drain               | `Drain`
  drain_and_spin      | `Drain and spin`
  unload              | `Unload`
  abandoned           | `Abandoned`
}

Say is translated

pub fn instruction(batch: Batch, now: Moment) -> Text {
  wash = batch.wash
  cycle = wash.current() else return ending(wash)
  match wash.stage {
    :fill => say(:fill(units.liters(cycle.fresh_liters)))
    :dose => {
      dose = cycle.next_dose() else panic("a wash asks only for doses that are left")
      say(:dose(units.grams(wash.job.dose_grams(cycle.liters(), dose))))
    }
    :ready(minutes) => say(:run(units.minutes(minutes)))
    :running => {
      left = batch.seconds_left(now) else panic("a running wash has a run")
      if batch.is_due(now) { say(:stop(units.stopwatch(-left))) } else { units.stopwatch(left) }
    }
    :shade => say(:shade)
    :drain => say(if cycle.bath.ends_with_spin { :drain_and_spin } else { :drain })
    :finished | :abandoned => ending(wash)
  }
}

fn ending(wash: Wash) -> Text {
  say(if wash.stage is :finished { :unload } else { :abandoned })
}
