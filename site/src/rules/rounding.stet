// Each drain rounds the residue up to a microgram. This file is all proof, and compares the result
// with a balance of the same whole liters and grams, whose residue is never rounded.
import ./cycle { Cycle, received, was_drained }
import ./recipe { Limit, Substance }
import ./wash { Wash }

spec data Fraction { numerator: Int, denominator: Int }

// The micrograms that these baths leave in the cloth.
spec fn exact(cycles: [Cycle], substance: Substance) -> Fraction {
  last = cycles.last() else return Fraction { numerator: 0, denominator: 1 }
  brought = exact(cycles[..cycles.size - 1], substance)
  if last.is_too_short { return brought }

  dosed = received(last, substance) - last.before.residue.amount(substance)
  Fraction {
    numerator: (brought.numerator + dosed * brought.denominator) * last.after.liters,
    denominator: brought.denominator * (last.before.liters + last.fresh_liters),
  }
}

spec fn is_just_above(micrograms: Int, exactly: Fraction) -> Bool {
  0 <= micrograms * exactly.denominator - exactly.numerator < 3 * exactly.denominator
}

// After any number of drains, the calculated residue is never below the exact one, and is less than
// 3 micrograms above it in the whole load.
pub proof fn rounding_is_slight(wash: Wash, drains: Size, substance: Substance) {
  require drains <= wash.cycles.size and (drains == 0 or was_drained(wash.cycles[drains - 1]))

  spec left = if drains == 0 { 0 } else { wash.cycles[drains - 1].after.residue.amount(substance) }
  claim is_just_above(left, exact(wash.cycles[..drains], substance))

  if drains > 0 {
    rounding_is_slight(wash, drains - 1, substance)
    last = wash.cycles[drains - 1]
    if last.is_too_short { return }

    brought = last.before.residue.amount(substance)
    one_drain(
      exact(wash.cycles[..drains - 1], substance),
      brought,
      received(last, substance) - brought,
      left,
      last.after.liters,
      last.before.liters + last.fresh_liters,
    )
  }
}

// A drain keeps at most two thirds of the error so far, and adds less than a microgram.
proof fn one_drain(exactly: Fraction, brought: Int, dosed: Int, left: Int, held: Int, full: Int) {
  require is_just_above(brought, exactly)
  require 0 < 3 * held <= 2 * full
  require 0 <= left * full - (brought + dosed) * held < full
  claim is_just_above(left, Fraction {
    numerator: (exactly.numerator + dosed * exactly.denominator) * held,
    denominator: exactly.denominator * full,
  })
}

// A milligram is 1,000 micrograms, and `kg.units` counts tenths.
spec fn micrograms_allowed(wash: Wash, limit: Limit) -> Int {
  limit.mg_per_kg * 100 * wash.job.kg.units
}

spec fn is_more_than(exactly: Fraction, micrograms: Int) -> Bool {
  exactly.numerator > micrograms * exactly.denominator
}

// That rounding never lets a bath begin over a limit.
pub proof fn no_rinse_is_missed(wash: Wash, position: Size, limit: Limit) {
  require position < wash.cycles.size and wash.cycles[position].bath.limits.has(limit)

  spec brought = exact(wash.cycles[..position], limit.substance)
  claim not is_more_than(brought, micrograms_allowed(wash, limit))

  rounding_is_slight(wash, position, limit.substance)
}

// It calls for a needless rinse only if the exact residue is within 3 micrograms of the limit.
pub proof fn only_a_tie_wastes_a_rinse(wash: Wash, limit: Limit) {
  require wash.stage is :fill and wash.contents().residue.exceeds(limit, wash.job.kg)
  claim is_more_than(exact(wash.cycles, limit.substance), micrograms_allowed(wash, limit) - 3)

  rounding_is_slight(wash, wash.cycles.size, limit.substance)
}
