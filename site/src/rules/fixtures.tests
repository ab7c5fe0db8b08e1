// A small job whose figures are easy to work out by hand, and a ticket to go with it.
import ./batch { Ticket }
import ./job { Job, Kilograms, Machine }
import ./recipe { Bath, Dose, Limit, Recipe, Rinse }

pub fn enzyme_bath() -> Bath {
  Bath {
    name: "Enzyme",
    ratio: 5,
    celsius: 50,
    minutes: 40,
    doses: [
      Dose { product: "Acetic acid", rate: 0.5, basis: :per_liter, leaves: :acid },
      Dose { product: "Cellulase", rate: 10, basis: :per_kg, leaves: :enzyme },
    ],
    has_shade_check: true,
  }
}

pub fn softener_bath() -> Bath {
  Bath {
    name: "Softener",
    ratio: 4,
    celsius: 40,
    minutes: 15,
    doses: [Dose { product: "Softener", rate: 20, basis: :per_kg }],
    limits: [Limit { substance: :enzyme, mg_per_kg: 200 }],
    ends_with_spin: true,
  }
}

pub fn small_job(kg: Kilograms = 100) -> Job {
  Job {
    recipe: Recipe {
      name: "Test wash",
      baths: [enzyme_bath(), softener_bath()],
      rinse: Rinse { ratio: 10, celsius: 30, minutes: 4 },
      extension_minutes: 5,
      max_extension_minutes: 12,
    },
    machine: Machine {
      name: "Test washer",
      max_kg: 150,
      min_liters: 200,
      max_liters: 1200,
      drained_pickup: 100,
      spun_pickup: 55,
    },
    kg,
  }
}

pub fn test_ticket(
  number: Int = 1,
  machine_id: Int = 1,
  is_practice: Bool = false,
  loaded: Moment = Moment.epoch(),
) -> Ticket {
  Ticket { number, machine_id, lot: "", operator: "", is_practice, loaded }
}
