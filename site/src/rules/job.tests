import ./fixtures { enzyme_bath, small_job, softener_bath }

fn grams(job: Job) -> List<Grams> {
  bath = enzyme_bath()
  bath.doses.map(dose => job.dose_grams(job.bath_liters(bath), dose))
}

test "water and both kinds of dose follow the load" {
  job = small_job(kg: 82.5)
  expect job.bath_liters(enzyme_bath()) == 413
  expect grams(job) == [207, 825]
}

test "a small load gets the machine's lowest level, which raises only the doses per liter" {
  job = small_job(kg: 10)
  expect job.bath_liters(enzyme_bath()) == 200
  expect grams(job) == [100, 100]
}

test "a spin leaves less water in the cloth" {
  job = small_job(kg: 82.5)
  expect job.held_liters(enzyme_bath()) == 83
  expect job.held_liters(softener_bath()) == 46
}

test "a job has to fit its machine, rinses included" {
  expect small_job(kg: 120).misfit() is none
  expect small_job(kg: 120.1).misfit() == :too_much_water(1201)
  expect small_job(kg: 150.1).misfit() == :too_heavy

  var empty = small_job()
  empty.recipe.baths.clear()
  expect empty.misfit() == :no_baths
}

test "the smallest bath is 3 liters a kilogram, rounded up, or the machine's lowest level" {
  expect small_job(kg: 66.6).least_liters() == 200
  expect small_job(kg: 66.7).least_liters() == 201
}
