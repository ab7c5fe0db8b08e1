// Mixes different fills, top-ups, short runs and extra rinses, and follows the drum with a model
// that shares no code with the rules.
import json
import ./batch { Batch }
import ./fixtures { small_job, test_ticket }
import ./forecast { expected_action, expected_time, forecast }
import ./job { MoreGrams }
import ./recipe { Bath, Limit }
import ./review { outcome }
import ./wash { Action }

// The first two go past what's allowed.
type Fresh = Int where 150 <= it <= 1250
type Product = Int where 0 <= it <= 2
type EarlyStop = Int where 0 <= it < 180

// What the operator would do at one step, if he's offered it.
type Whim {
  rinses_first: Bool,
  fresh_liters: Fresh?,
  more: (Product, MoreGrams)?,
  seconds_run: EarlyStop?,
  undoes: Bool,
}

// The whims are repeated for this many steps, so that even a few of them reach the last bath.
const whimsical_turns = 60

// This is for 100 kg in the test washer.
type Drum { liters: Int = 0, enzyme_mg: F64 = 0.0, seconds_run: Int = 0, has_strayed: Bool = false }

fn new_batch(is_practice: Bool) -> Batch {
  var job = small_job()
  job.recipe.baths.insert(1, Bath { name: "Rinse", ratio: 6, celsius: 30, minutes: 3 })
  job.recipe.baths[2].limits = [Limit { substance: :enzyme, mg_per_kg: 7 }]
  Batch(test_ticket(is_practice: is_practice), job)
}

// Returns whether the step was taken, and not undone.
fn attempt(edit batch: Batch, step: Action, now: Moment, is_allowed: Bool, undoes: Bool) -> Bool {
  before = copy batch
  if not is_allowed {
    expect batch.record(step, now) fails _
    return false
  }

  batch.record(step, now)
  expect json.try_decode<Batch>(json.encode(batch)) == batch
  if undoes {
    batch.undo(now)
    expect batch == before
  }

  not undoes
}

test "whatever really goes in, no bath begins over its limit, and the record says so" (
  whims: List<Whim?>,
  is_practice: Bool,
) {
  var batch = new_batch(is_practice), drum = Drum {}, now = Moment.epoch(), turn = 0
  var plan = forecast(batch.wash)
  while expected_action(batch.wash) is some(expected) {
    var step = expected, at = expected_time(batch.wash, now)
    prompted = batch.wash.current() else panic("a wash that isn't over has a bath")
    due = if turn < whimsical_turns and not whims.is_empty() {
      whims[turn % whims.size]
    } else {
      none
    }

    if due is some(whim) {
      if whim.more is some((dose, grams)) {
        is_allowed = expected is not :filled | :dosed(_) and dose < prompted.bath.doses.size
        if attempt(edit batch, :added_more(dose, grams), now, is_allowed, whim.undoes) {
          if prompted.bath.doses[dose].product == "Cellulase" { drum.enzyme_mg += F64(grams) * 1e3 }
          drum.has_strayed = true
        }
      }

      if whim.rinses_first {
        is_allowed = expected is :filled and prompted.bath.name != "Added rinse"
        if attempt(edit batch, :chose_rinse, now, is_allowed, whim.undoes) {
          drum.has_strayed = true
        }
      }

      if whim.fresh_liters is some(liters) {
        is_allowed = expected is :filled and 300 <= drum.liters + liters <= 1200
        _ = attempt(edit batch, :filled_with(liters), now, is_allowed, true)
        if is_allowed and not whim.undoes { step = :filled_with(liters) }
      }

      if expected is :stopped and whim.seconds_run is some(seconds) {
        at = now
          + (if is_practice {
            Duration.from_ms((seconds * 1000).ceil_div(60))
          } else {
            1s * seconds
          })

        drum.has_strayed = true
      }
    }

    told = batch.wash.current() else panic("a wash that isn't over has a bath")
    match step {
      :filled | :filled_with(_) => {
        // The rules round up by under a microgram at each drain, so a near tie may get a rinse.
        if told.origin is :added_rinse { expect drum.enzyme_mg / 100.0 > 6.99 }
        if told.bath.name == "Softener" { expect drum.enzyme_mg / 100.0 < 7.000_001 }

        usual = told.bath.ratio.units * 10
        drum.liters = if step is :filled_with(liters) { drum.liters + liters } else { usual }
        if drum.liters != usual { drum.has_strayed = true }
      }
      :dosed(grams) => match told.next_dose()?.product else "" {
        "Acetic acid" => { expect grams == (drum.liters + 1) / 2 }
        "Cellulase" => {
          expect grams == 1000
          drum.enzyme_mg += 1e6
        }
        else => { expect grams == 2000 }
      }
      :stopped => drum.seconds_run = (at - now).ms() * (if is_practice { 60 } else { 1 }) / 1000
      :drained => {
        held = if told.bath.ends_with_spin { 55 } else { 100 }
        if not told.bath.doses.is_empty() or drum.seconds_run * 2 >= told.bath.minutes * 60 {
          drum.enzyme_mg *= F64(held) / F64(drum.liters)
        }

        drum.liters = held
      }
      else => {}
    }

    batch.record(step, at)
    (now, turn) = (at, turn + 1)
    expect (F64(batch.wash.contents().residue.amount(:enzyme)) / 1e3 - drum.enzyme_mg).abs() < 0.01
    if due is not none { plan = forecast(batch.wash) }
  }

  // The plan that followed the last whim came true.
  expect batch.wash.cycles == plan.cycles
  expect outcome(batch) == if drum.has_strayed { :with_deviations } else { :as_written }
}
