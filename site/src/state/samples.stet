// What a first visit has to try. These are illustrations, and not any supplier's advice.
import messages
import ../rules/job { Capacity, Kilograms, Machine }
import ../rules/recipe { Bath, Dose, Limit, MgPerKg, Rate, Recipe, Rinse, Substance }

table Say             | text: Literal? {
  washer(number: Int) | `Washer {number}`
  sample_washer       | `Sample washer`
  mid_blue            | `Mid-blue enzyme wash`
  light_bleach        | `Light bleach wash`
  dark_rinse          | `Dark rinse wash`
  desize              | `Desize`
  rinse               | `Rinse`
  enzyme_wash         | `Enzyme wash`
  enzyme_stop         | `Enzyme stop`
  bleach              | `Bleach`
  neutralize          | `Neutralize`
  soften              | `Soften`
  amylase             | `Amylase`
  detergent           | `Detergent`
  acetic_acid         | `Acetic acid`
  cellulase           | `Cellulase`
  soda_ash            | `Soda ash`
  hypochlorite        | `Sodium hypochlorite`
  metabisulfite       | `Sodium metabisulfite`
  softener            | `Silicone softener`
  new_machine         | `New washer`
  new_recipe          | `New recipe`
}

Say is translated

pub fn machines() -> List<Machine> {
  [
    machine(:washer(1), 150, 250, 1500),
    machine(:washer(2), 250, 400, 2500),
    machine(:sample_washer, 15, 30, 150),
  ]
}

pub fn new_machine() -> Machine { machine(:new_machine, 150, 250, 1500) }

fn machine(name: Say, max_kg: Kilograms, min_liters: Capacity, max_liters: Capacity) -> Machine {
  Machine { name: say(name), max_kg, min_liters, max_liters, drained_pickup: 100, spun_pickup: 55 }
}

const usual_rinse = Rinse { ratio: 8, celsius: 30, minutes: 3 }

pub fn recipes() -> List<Recipe> {
  [
    Recipe {
      name: say(:mid_blue),
      baths: [
        desize(),
        rinse(),
        enzyme_wash(),
        enzyme_stop(),
        rinse(),
        soften([limit(:enzyme, 10), limit(:alkali, 100)]),
      ],
      rinse: usual_rinse,
      extension_minutes: 5,
      max_extension_minutes: 12,
    },
    Recipe {
      name: say(:light_bleach),
      baths: [desize(), enzyme_wash(), bleach(), neutralize(), soften([limit(:sulfite, 50)])],
      rinse: usual_rinse,
      extension_minutes: 3,
      max_extension_minutes: 9,
    },
    Recipe {
      name: say(:dark_rinse),
      baths: [desize(), soften([limit(:detergent, 100)])],
      rinse: usual_rinse,
      extension_minutes: 5,
      max_extension_minutes: 0,
    },
  ]
}

pub fn new_recipe() -> Recipe {
  Recipe {
    name: say(:new_recipe),
    baths: [],
    rinse: usual_rinse,
    extension_minutes: 5,
    max_extension_minutes: 10,
  }
}

fn desize() -> Bath {
  Bath {
    name: say(:desize),
    ratio: 8,
    celsius: 60,
    minutes: 15,
    doses: [per_liter(:amylase, 1, :enzyme), per_liter(:detergent, 0.5, :detergent)],
  }
}

pub fn rinse() -> Bath {
  Bath { name: say(:rinse), ratio: 8, celsius: 40, minutes: 4 }
}

fn enzyme_wash() -> Bath {
  Bath {
    name: say(:enzyme_wash),
    ratio: 5,
    celsius: 50,
    minutes: 40,
    doses: [per_liter(:acetic_acid, 0.5, :acid), per_kg(:cellulase, 10, :enzyme)],
    limits: [limit(:detergent, 100)],
    has_shade_check: true,
  }
}

fn enzyme_stop() -> Bath {
  Bath {
    name: say(:enzyme_stop),
    ratio: 8,
    celsius: 80,
    minutes: 10,
    doses: [per_liter(:soda_ash, 2, :alkali)],
  }
}

fn bleach() -> Bath {
  Bath {
    name: say(:bleach),
    ratio: 10,
    celsius: 45,
    minutes: 12,
    doses: [per_liter(:soda_ash, 1, :alkali), per_liter(:hypochlorite, 15, :chlorine)],
    limits: [limit(:acid, 20)],
    has_shade_check: true,
  }
}

fn neutralize() -> Bath {
  Bath {
    name: say(:neutralize),
    ratio: 8,
    celsius: 40,
    minutes: 10,
    doses: [per_liter(:metabisulfite, 2, :sulfite)],
    limits: [limit(:chlorine, 500)],
  }
}

fn soften(limits: List<Limit>) -> Bath {
  Bath {
    name: say(:soften),
    ratio: 5,
    celsius: 40,
    minutes: 15,
    doses: [per_kg(:softener, 20, none)],
    limits,
    ends_with_spin: true,
  }
}

fn per_liter(product: Say, rate: Rate, leaves: Substance?) -> Dose {
  Dose { product: say(product), rate, basis: :per_liter, leaves }
}

fn per_kg(product: Say, rate: Rate, leaves: Substance?) -> Dose {
  Dose { product: say(product), rate, basis: :per_kg, leaves }
}

fn limit(substance: Substance, mg_per_kg: MgPerKg) -> Limit { Limit { substance, mg_per_kg } }
