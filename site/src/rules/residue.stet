// A mass balance for the chemicals in the drum. They're taken to mix evenly through the water, and
// never to react or be used up, so only a drain removes any.
import ./job { Grams, Kilograms }
import ./recipe { Limit, Substance }

pub type Micrograms = Int where it >= 0

// The largest bath that can be worked out is for 1,000 kg at 1:30.
pub type Liters = Int where 1 <= it <= 30_000

const substance_count = Substance.all.size

pub type Residue { micrograms: [Micrograms; substance_count] }

pub fn Residue.clean() -> Residue {
  claim every substance: Substance { result.amount(substance) == 0 }

  Residue { micrograms: [0; substance_count] }
}

pub fn Residue.amount(self, substance: Substance) -> Micrograms { @micrograms[Int(substance)] }

pub fn Residue.add(edit self, substance: Substance, grams: Grams) {
  claim every other: Substance {
    @amount(other)
      == (old self).amount(other) + if other == substance { grams * 1_000_000 } else { 0 }
  }

  @micrograms[Int(substance)] += grams * 1_000_000
}

// The cloth keeps the same share of each substance as it does of the water, rounded up.
pub fn Residue.drained(self, held_liters: Liters, bath_liters: Liters) -> Residue {
  require held_liters <= bath_liters
  claim never panics
  claim every substance: Substance {
    0 <= result.amount(substance) * bath_liters - @amount(substance) * held_liters < bath_liters
  }

  var left = Residue.clean()
  for index in 0..substance_count {
    // Dividing first means that no amount can overflow.
    (per_liter, rest) = (@micrograms[index] / bath_liters, @micrograms[index] % bath_liters)
    left.micrograms[index] = per_liter * held_liters + (rest * held_liters).ceil_div(bath_liters)
  }

  left
}

pub fn Residue.exceeds(self, limit: Limit, kg: Kilograms) -> Bool {
  // A milligram is 1,000 micrograms, and `kg.units` counts tenths.
  claim result == (@amount(limit.substance) * 10 > limit.mg_per_kg * 1000 * kg.units)

  @mg_per_kg(limit.substance, kg) > limit.mg_per_kg
}

// The figure that the page shows. It's rounded up, so one that's over a limit never looks under it.
pub fn Residue.mg_per_kg(self, substance: Substance, kg: Kilograms) -> Int {
  @amount(substance).ceil_div(kg.units * 100)
}

test "a drain leaves the share that the cloth holds, of each substance" {
  var residue = Residue.clean()
  residue.add(:enzyme, 600)
  residue.add(:enzyme, 400)
  residue.add(:acid, 250)
  left = residue.drained(100, 500)
  expect Substance.all.map(substance => left.mg_per_kg(substance, 100)) == [2000, 0, 500, 0, 0, 0]
}

test "even the largest amount can be drained" {
  most = Residue { micrograms: [Int.max_value(); substance_count] }
  expect most.drained(1500, 3000).amount(:enzyme) == Int.max_value() / 2 + 1
}

test "a residue that's exactly at its limit is allowed, and a trace more isn't" {
  limit = Limit { substance: :enzyme, mg_per_kg: 200 }
  var residue = Residue.clean()
  residue.add(:enzyme, 20)
  expect not residue.exceeds(limit, 100)
  residue.micrograms[Int(Substance.enzyme)] += 1
  expect residue.exceeds(limit, 100)
}
