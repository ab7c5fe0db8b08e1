// A bath while it's being typed, when any of its fields may be blank.
import ./recipe {
  Basis, Bath, Celsius, Dose, Limit, MgPerKg, Minutes, Name, Rate, Ratio, Substance,
}

pub data DoseDraft {
  key id: Int,
  product: Text = "",
  rate: Rate? = none,
  basis: Basis = :per_liter,
  // This is none until it's chosen, and `some(none)` for a product that isn't tracked.
  leaves: Substance?? = none,
}

pub data BathDraft {
  name: Text,
  ratio: Ratio?,
  celsius: Celsius?,
  minutes: Minutes?,
  doses: List<DoseDraft>,
  // There's one for each substance, in their order.
  limits: List<MgPerKg?>,
  has_shade_check: Bool,
  ends_with_spin: Bool,
}

// Whether they agree on everything but names and limits.
spec fn has_figures_of(draft: BathDraft, bath: Bath) -> Bool {
  draft.ratio == bath.ratio
    and draft.celsius == bath.celsius
    and draft.minutes == bath.minutes
    and draft.has_shade_check == bath.has_shade_check
    and draft.ends_with_spin == bath.ends_with_spin
    and draft.doses.size == bath.doses.size
    and every i, dose in bath.doses { is_same_dose(draft.doses[i], dose) }
}

spec fn is_same_dose(draft: DoseDraft, dose: Dose) -> Bool {
  draft.rate == dose.rate and draft.basis == dose.basis and draft.leaves == some(dose.leaves)
}

pub fn BathDraft.of(bath: Bath) -> BathDraft {
  claim has_figures_of(result, bath)

  // Opening a bath never loses or loosens a limit.
  claim every limit in bath.limits {
    result.limits.get(Int(limit.substance)) is some(some(shown)) and shown <= limit.mg_per_kg
  }

  BathDraft {
    name: bath.name,
    ratio: bath.ratio,
    celsius: bath.celsius,
    minutes: bath.minutes,
    doses: List.filled_by(bath.doses.size, i => DoseDraft {
      id: i,
      product: bath.doses[i].product,
      rate: bath.doses[i].rate,
      basis: bath.doses[i].basis,
      leaves: some(bath.doses[i].leaves),
    }),
    limits: Substance.all.map(substance => bath.limit_on(substance)),
    has_shade_check: bath.has_shade_check,
    ends_with_spin: bath.ends_with_spin,
  }
}

pub fn BathDraft.add_dose(edit self) {
  @doses.push(DoseDraft { id: (@doses.map(dose => dose.id).max() else 0) + 1 })
}

// Returns none if anything that a bath needs is blank.
pub fn BathDraft.bath(self) -> Bath? {
  claim if result is some(bath) { has_figures_of(self, bath) }

  // The bath has just the limits that were typed.
  claim if result is some(bath) {
    every limit: Limit {
      bath.limits.has(limit) == (@limits.get(Int(limit.substance)) == some(some(limit.mg_per_kg)))
    }
  }

  var bath = Bath {
    name: try Name.of(@name.trim()),
    ratio: try @ratio,
    celsius: try @celsius,
    minutes: try @minutes,
    has_shade_check: @has_shade_check,
    ends_with_spin: @ends_with_spin,
  }

  for dose in @doses {
    product = try Name.of(dose.product.trim())
    bath.doses.push(Dose {
      product,
      rate: try dose.rate,
      basis: dose.basis,
      leaves: try dose.leaves,
    })
  }

  for i, substance in Substance.all {
    if @limits[i] is some(mg_per_kg) { bath.limits.push(Limit { substance, mg_per_kg }) }
  }

  bath
}
