// A recipe says what to do for any load. job.stet turns its ratios and rates into amounts.
import json { Json }

// The families of chemicals whose residue is tracked.
pub type Substance = enzyme | alkali | acid | chlorine | sulfite | detergent

pub type Name = Text where not it.is_blank(), "Enter a name."

// These ranges are wider than a laundry needs, and are there to catch a slip of the finger.
pub type Minutes = Int where 1 <= it <= 240, "Enter 1 to 240 minutes."
pub type Allowance = Int where 0 <= it <= 240, "Enter 0 to 240 minutes."
pub type Celsius = Int where 5 <= it <= 95, "Enter 5 to 95 °C."
pub type MgPerKg = Int where 1 <= it <= 100_000, "Enter 1 to 100,000 mg/kg."

pub type Tenths = Decimal(1)
pub type Hundredths = Decimal(2)

// Liters of water for each kilogram of dry cloth. The lowest is twice what any cloth can hold, so a
// drain always takes some residue away.
pub type Ratio = Tenths where 3 <= it <= 30, "Enter 3 to 30 liters per kg."

// Grams of a product for each liter of the bath, or for each kilogram of dry cloth.
pub type Rate = Hundredths where 0.01 <= it <= 1000, "Enter 0.01 to 1,000 grams."
pub type Basis = per_liter | per_kg

// `leaves` is none for a product that isn't tracked, such as a softener that's meant to stay.
pub data Dose { product: Name, rate: Rate, basis: Basis, leaves: Substance? = none }

// The most of a substance that the jeans may bring into a bath, for each kilogram of dry cloth.
pub data Limit { substance: Substance, mg_per_kg: MgPerKg }

pub data Bath {
  name: Name,
  ratio: Ratio,
  celsius: Celsius,
  minutes: Minutes,
  doses: List<Dose> = [],
  limits: List<Limit> = [],
  has_shade_check: Bool = false,
  ends_with_spin: Bool = false,
}

pub fn Bath.limit_on(self, substance: Substance) -> MgPerKg? {
  @limits.filter(limit => limit.substance == substance).min_by(limit => limit.mg_per_kg)?.mg_per_kg
}

// A rinse takes no residue away until it has run for half its minutes.
pub fn Bath.seconds_to_count(self) -> Int { @minutes * 30 }

// Whether a product in one of the `earlier` baths leaves this substance. If none does, the page
// can't tell how much of it the jeans carry.
pub fn is_tracked(substance: Substance, earlier: [Bath]) -> Bool {
  earlier.any(bath => bath.doses.any(dose => dose.leaves == substance))
}

// The limits of the bath at this position that no product counts toward. They never bring a rinse.
pub fn untracked_limits(baths: [Bath], position: Size) -> List<Limit> {
  require position < baths.size
  claim every limit: Limit {
    is_left = any i in 0..position {
      any dose in baths[i].doses { dose.leaves == limit.substance }
    }

    result.has(limit) == (baths[position].limits.has(limit) and not is_left)
  }

  baths[position].limits.filter(limit => not is_tracked(limit.substance, baths[..position]))
}

// The plain water that's put before a bath for as long as the jeans are over its limits.
pub data Rinse { ratio: Ratio, celsius: Celsius, minutes: Minutes }

pub fn Rinse.bath(self) -> Bath {
  claim result.ratio == @ratio and result.celsius == @celsius and result.minutes == @minutes
  claim result.doses.is_empty() and not result.has_shade_check and not result.ends_with_spin

  Bath { name: "Added rinse", ratio: @ratio, celsius: @celsius, minutes: @minutes }
}

pub data Recipe {
  name: Name,
  baths: List<Bath>,
  rinse: Rinse,
  extension_minutes: Minutes,
  // All of a batch's extensions share this, whichever baths they're in.
  max_extension_minutes: Allowance,
  // How long the jeans may stand in a bath that has doses, while the drum isn't running.
  longest_stand_minutes: Minutes = 10,
}

// This lets a signed record be saved again with no field that it didn't have.
pub Recipe is Json { omits_defaults = true }
