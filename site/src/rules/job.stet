// Scales a recipe to one load in one machine.
import ./recipe { Bath, Dose, Name, Recipe, Tenths }
import ./residue { Liters }

pub type Kilograms = Tenths where 1 <= it <= 1000, "Enter 1 to 1,000 kg."
pub type Capacity = Int where 1 <= it <= 10_000, "Enter 1 to 10,000 liters."
pub type Grams = Int where 0 <= it <= 30_000_000, "Enter 0 to 30,000,000 grams."
pub type MoreGrams = Int where 1 <= it <= 30_000_000, "Enter 1 to 30,000,000 grams."

// The water that stays in the cloth, as a percentage of its dry weight.
pub type Pickup = Int where 20 <= it <= 150, "Enter 20 to 150%."

pub data Machine {
  name: Name,
  max_kg: Kilograms,
  // With less water than this, the heater and the probes are dry.
  min_liters: Capacity,
  max_liters: Capacity,
  drained_pickup: Pickup,
  spun_pickup: Pickup,
}

pub data Job { recipe: Recipe, machine: Machine, kg: Kilograms }

// Why a job can't be run.
pub type Misfit = no_baths | too_heavy | too_much_water(liters: Int)

// All the water in a bath, including what the cloth brought. It's the least number of whole liters
// that meets both the recipe's ratio and the machine's lowest level.
pub fn Job.bath_liters(self, bath: Bath) -> Int {
  claim result * 100 >= @kg.units * bath.ratio.units and result >= @machine.min_liters
  claim result == @machine.min_liters or (result - 1) * 100 < @kg.units * bath.ratio.units

  max(@ratio_liters(bath), @machine.min_liters)
}

pub fn Job.ratio_liters(self, bath: Bath) -> Int { (@kg.units * bath.ratio.units).ceil_div(100) }

// The smallest bath that the operator may fill. It's the least number of whole liters that meets
// both 3 liters for each kilogram and the machine's lowest level.
pub fn Job.least_liters(self) -> Int {
  claim result * 10 >= @kg.units * 3 and result >= @machine.min_liters
  claim result == @machine.min_liters or (result - 1) * 10 < @kg.units * 3

  // So the prompted amount is never too little.
  claim every bath: Bath { result <= @bath_liters(bath) }

  max((@kg.units * 3).ceil_div(10), @machine.min_liters)
}

// The water that the cloth keeps after a bath, rounded up to a liter.
pub fn Job.held_liters(self, bath: Bath) -> Int {
  spec percent = if bath.ends_with_spin { @machine.spun_pickup } else { @machine.drained_pickup }
  claim (result - 1) * 1000 < @kg.units * percent <= result * 1000

  // Whichever bath comes next has room for at least a third of fresh water, however it's filled.
  claim every next: Bath { 3 * result <= 2 * @bath_liters(next) }
  claim 3 * result <= 2 * @least_liters()

  pickup = if bath.ends_with_spin { @machine.spun_pickup } else { @machine.drained_pickup }
  (@kg.units * pickup).ceil_div(1000)
}

// What to weigh out for a bath of this many liters, to the nearest gram. A dose is never rounded
// away to nothing.
pub fn Job.dose_grams(self, liters: Liters, dose: Dose) -> Grams {
  spec exact_mg = match dose.basis {
    :per_liter => dose.rate.units * 10 * liters
    :per_kg => dose.rate.units * @kg.units
  }

  claim if exact_mg < 500 { result == 1 } else { -500 < result * 1000 - exact_mg <= 500 }

  tenths = if dose.basis is :per_liter { liters * 10 } else { @kg.units }
  max(1, (dose.rate.units * tenths + 500) / 1000)
}

pub fn Job.misfit(self) -> Misfit? {
  spec has_room = @bath_liters(@recipe.rinse.bath()) <= @machine.max_liters
    and every bath in @recipe.baths { @bath_liters(bath) <= @machine.max_liters }
  claim (result is none) == (@recipe.baths.size > 0 and @kg <= @machine.max_kg and has_room)

  if @recipe.baths.is_empty() { return :no_baths }
  if @kg > @machine.max_kg { return :too_heavy }

  // The rinse has to fit even if none is planned, since an overdose may call for one.
  var most = @bath_liters(@recipe.rinse.bath())
  for bath in @recipe.baths { most = max(most, @bath_liters(bath)) }

  if most > @machine.max_liters { :too_much_water(most) } else { none }
}
