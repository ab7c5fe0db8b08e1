// What a wash has used. For what it will use, pass its forecast.
import ./wash { Wash }

pub fn fresh_liters(wash: Wash) -> Int { wash.cycles.sum(cycle => cycle.fresh_liters) }

// The water that didn't have to be drawn, because the cloth brought it.
pub fn carried_liters(wash: Wash) -> Int { wash.cycles.sum(cycle => cycle.before.liters) }

pub fn added_rinses(wash: Wash) -> Int { wash.cycles.count(cycle => cycle.origin is :added_rinse) }

pub fn set_minutes(wash: Wash) -> Int { wash.runs.sum(run => run.minutes) }
