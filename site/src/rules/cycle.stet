// One bath as it's run, from its fill to its drain.
import ./job { Grams, Job, MoreGrams }
import ./recipe { Bath, Dose, Limit, Substance }
import ./residue { Liters, Residue }

// The water and the chemicals that are in the drum, cloth included.
pub data Contents { liters: Int, residue: Residue }

pub fn Contents.dry() -> Contents {
  claim result.liters == 0 and every substance: Substance { result.residue.amount(substance) == 0 }

  Contents { liters: 0, residue: Residue.clean() }
}

pub fn Contents.broken_limits(self, job: Job, bath: Bath) -> List<Limit> {
  bath.limits.filter(limit => @residue.exceeds(limit, job.kg))
}

// More of a product than the prompts asked for. `dose` is that product's position in its bath.
pub data TopUp { dose: Size, grams: MoreGrams, at: Moment }

// Who called for a bath. A limit adds a rinse, and the operator chooses an extra one.
pub type Origin = recipe | added_rinse | extra_rinse

pub data Cycle {
  bath: Bath,
  origin: Origin,
  // What the cloth brought with it.
  before: Contents,
  fresh_liters: Int,
  // What was really added, for each of the bath's doses so far.
  grams: List<Grams> = [],
  top_ups: List<TopUp> = [],
  // Whether it's a rinse whose runs, when it was last stopped, were too short to count.
  is_too_short: Bool = false,
  // What's in the drum now, or what the cloth kept if the bath has been drained.
  after: Contents,
}

// Fills the drum for `wanted`, or for a rinse if the cloth isn't clean enough for that yet, or if
// the operator has chosen one.
pub fn Cycle.fill(job: Job, wanted: Bath, cloth: Contents, is_rinse_chosen: Bool) -> Cycle {
  spec needs_rinse = any limit in wanted.limits { cloth.residue.exceeds(limit, job.kg) }
  claim (result.origin is :added_rinse) == needs_rinse
  claim (result.origin is :extra_rinse) == (is_rinse_chosen and not needs_rinse)
  claim result.bath == if result.origin is :recipe { wanted } else { job.recipe.rinse.bath() }
  claim result.after == Contents { liters: job.bath_liters(result.bath), residue: cloth.residue }

  is_clean_enough = cloth.broken_limits(job, wanted).is_empty()
  origin: Origin = if not is_clean_enough {
    :added_rinse
  } else if is_rinse_chosen {
    :extra_rinse
  } else {
    :recipe
  }

  bath = if origin is :recipe { wanted } else { job.recipe.rinse.bath() }
  liters = job.bath_liters(bath)
  Cycle {
    bath,
    origin,
    before: cloth,
    fresh_liters: liters - cloth.liters,
    after: Contents { liters, residue: cloth.residue },
  }
}

// The same bath, if this much fresh water went in.
pub fn Cycle.filled_with(self, fresh_liters: Int) -> Cycle {
  liters = @before.liters + fresh_liters
  Cycle { ..self, fresh_liters, after: Contents { ..@after, liters } }
}

// All the water that the bath really had.
pub fn Cycle.liters(self) -> Int { @before.liters + @fresh_liters }

// Claims use this in place of `is_drained`, since its sum can't overflow.
pub spec fn was_drained(cycle: Cycle) -> Bool {
  cycle.after.liters < cycle.before.liters + cycle.fresh_liters
}

pub fn Cycle.is_drained(self) -> Bool {
  claim result == was_drained(self)

  @after.liters < @before.liters + @fresh_liters
}

// All the micrograms of a substance that a bath has had, from the cloth, doses and top-ups.
pub spec fn received(cycle: Cycle, substance: Substance) -> Int {
  grams =
    dosed(cycle.bath, cycle.grams, substance) + topped_up(cycle.bath, cycle.top_ups, substance)
  cycle.before.residue.amount(substance) + grams * 1_000_000
}

spec fn topped_up(bath: Bath, top_ups: [TopUp], substance: Substance) -> Int {
  top_ups.sum(it => if bath.doses.get(it.dose)?.leaves == substance { it.grams } else { 0 })
}

spec fn dosed(bath: Bath, grams: [Grams], substance: Substance) -> Int {
  last = grams.last() else return 0
  earlier = dosed(bath, grams[..grams.size - 1], substance)
  if bath.doses.get(grams.size - 1)?.leaves == substance { earlier + last } else { earlier }
}

// The drum has the same share of each substance left as it has of the water, rounded up. But a
// rinse that was too short leaves it all.
pub spec fn is_balanced(cycle: Cycle) -> Bool {
  full = cycle.before.liters + cycle.fresh_liters
  every substance: Substance {
    (left, all) = (cycle.after.residue.amount(substance), received(cycle, substance))
    if was_drained(cycle) and not cycle.is_too_short {
      0 <= left * full - all * cycle.after.liters < full
    } else {
      left == all
    }
  }
}

pub fn Cycle.next_dose(self) -> Dose? { @bath.doses.get(@grams.size) }

pub fn Cycle.add_dose(edit self, grams: Grams) {
  require @grams.size < @bath.doses.size
  spec leaves = old @bath.doses[@grams.size].leaves
  claim every substance: Substance {
    @after.residue.amount(substance) - (old self).after.residue.amount(substance)
      == if leaves == substance { grams * 1_000_000 } else { 0 }
  }

  if @bath.doses[@grams.size].leaves is some(substance) { @after.residue.add(substance, grams) }
  @grams.push(grams)
}

pub fn Cycle.product_of(self, top_up: TopUp) -> Text { @bath.doses[top_up.dose].product }

pub fn Cycle.add_more(edit self, top_up: TopUp) {
  require top_up.dose < @bath.doses.size

  if @bath.doses[top_up.dose].leaves is some(substance) {
    @after.residue.add(substance, top_up.grams)
  }

  @top_ups.push(top_up)
}

pub fn Cycle.drain(edit self, job: Job) {
  require job.least_liters() <= @after.liters <= job.machine.max_liters
  claim @after.liters == job.held_liters(@bath)
  spec was = old @after
  claim @after.residue
    == if @is_too_short { was.residue } else { was.residue.drained(@after.liters, was.liters) }

  held = job.held_liters(@bath)
  if not @is_too_short { @after.residue = @after.residue.drained(held, @after.liters) }
  @after.liters = held
}

// Nobody is left rinsing forever: a rinse that counts takes away at least a quarter of whatever is
// over a limit, even with the least water that's allowed.
pub proof fn rinsing_gets_there(job: Job, residue: Residue, limit: Limit, liters: Liters) {
  require residue.exceeds(limit, job.kg) and liters >= job.least_liters()

  spec left = residue.drained(job.held_liters(job.recipe.rinse.bath()), liters)
  claim 4 * left.amount(limit.substance) <= 3 * residue.amount(limit.substance)
}
