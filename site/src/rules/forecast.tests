import ./fixtures { small_job, softener_bath }
import ./job { Job, Kilograms, Pickup }
import ./recipe { Bath, Rinse, Substance }

test "the forecast has the rinses that will be needed" {
  var job = small_job()
  job.recipe.baths[1].limits[0].mg_per_kg = 19
  cycles = forecast(Wash(job)).cycles
  expect cycles.map(cycle => cycle.fresh_liters) == [500, 900, 900, 900, 300]
  expect cycles.map(cycle => cycle.before.residue.mg_per_kg(:enzyme, 100)) == [0, 2000, 200, 20, 2]
}

test "a residue that's exactly at its limit gets another rinse, if a drain rounded it up" {
  // 1,000 g × 60/900 × 60/1,000 is just 4 g, or 40 mg/kg, but the first share isn't whole.
  (limit, residues) = each((40, "0 667 41 3"), (41, "0 667 41"))
  var job = small_job()
  job.machine.drained_pickup = 60
  job.recipe.baths[0].ratio = 9
  job.recipe.baths[1].limits[0].mg_per_kg = limit
  cycles = forecast(Wash(job)).cycles
  expect cycles.map(it => "{it.before.residue.mg_per_kg(:enzyme, 100)}").join(" ") == residues
}

fn enzyme_at_each_fill(job: Job) -> List<Int> {
  forecast(Wash(job)).cycles.map(it => it.before.residue.mg_per_kg(:enzyme, job.kg))
}

test "whole liters overstate the residue of a small load" {
  // The cloth holds 2.1 L, which is taken as 3. One rinse would really leave 191 mg/kg.
  var job = small_job(kg: 2.1)
  job.machine.min_liters = 1
  expect enzyme_at_each_fill(job) == [0, 2728, 390, 56]
}

test "whole liters can understate the residue after a spin" {
  // The spun cloth holds 5.5 L, which is taken as 6. The next bath would really leave 2,021 mg/kg.
  var job = small_job(kg: 10)
  job.machine.min_liters = 1
  job.recipe.baths[1].limits[0].mg_per_kg = 2000
  job.recipe.baths.insert(0, softener_bath())
  expect enzyme_at_each_fill(job) == [0, 0, 2000]
}

// This model shares no code with the rules. It follows each substance's strength in the water, as a
// float, where they follow its weight in whole micrograms.
test "any recipe ends, and agrees with a model of dilution" (
  first: Bath,
  others: List<Bath>,
  rinse: Rinse,
  kg: Kilograms,
  pickups: (Pickup, Pickup),
) {
  var job = small_job(kg: kg)
  (job.recipe.baths, job.recipe.rinse) = ([first] + others, rinse)
  (job.machine.max_kg, job.machine.max_liters) = (1000, 10_000)
  (job.machine.drained_pickup, job.machine.spun_pickup) = pickups
  if job.misfit() is not none { return }

  ended = forecast(Wash(job))
  expect ended.stage == :finished

  weight = F64(kg.units) / 10.0
  var mg_per_liter = Substance.all.map(_ => 0.0), held = 0.0, position = 0
  for cycle in ended.cycles {
    carried = mg_per_liter.map(strength => strength * held / weight)
    excesses = job.recipe.baths[position].limits.map(
      limit => carried[Int(limit.substance)] - F64(limit.mg_per_kg)
    )

    // The rules round up by under a microgram at each drain, so a near tie may get a rinse.
    if cycle.origin is :added_rinse {
      expect excesses.any(excess => excess > -0.01)
    } else {
      expect excesses.all(excess => excess < 0.000_001)
      position += 1
    }

    liters = held + F64(cycle.fresh_liters)
    for edit strength in mg_per_liter { strength *= held / liters }
    for i, dose in cycle.bath.doses {
      substance = dose.leaves else continue
      mg_per_liter[Int(substance)] += F64(cycle.grams[i]) * 1000.0 / liters
    }

    percent = if cycle.bath.ends_with_spin { pickups.1 } else { pickups.0 }
    held = (F64(kg.units * percent) / 1000.0).ceil()
  }
}
