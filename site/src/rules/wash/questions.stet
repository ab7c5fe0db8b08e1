// Where a wash has got to, and what the operator may say besides answering its prompt.
part of wash

pub fn Wash.is_over(self) -> Bool { @stage is :finished | :abandoned }

pub fn Wash.contents(self) -> Contents { @cycles.last()?.after else Contents.dry() }

// The first of the recipe's baths that hasn't begun.
pub fn Wash.next_bath(self) -> Bath? { @job.recipe.baths.get(@baths_begun) }

// The bath that the operator is working on, which at a fill is the one that's about to begin.
pub fn Wash.current(self) -> Cycle? {
  claim never panics
  claim (result is none) == (@stage is :finished | :abandoned)
  claim if @stage is not :fill and result is some(told) { @cycles.last() == told }
  claim if @stage is :fill and result is some(told) {
    wanted = @job.recipe.baths[@baths_begun]
    needs_rinse = any limit in wanted.limits { @contents().residue.exceeds(limit, @job.kg) }
    (told.origin is :added_rinse) == needs_rinse
      and (told.origin is :extra_rinse) == (@is_rinse_chosen and not needs_rinse)
      and told.bath
        == (if needs_rinse or @is_rinse_chosen { @job.recipe.rinse.bath() } else { wanted })
      and told.fresh_liters == @job.bath_liters(told.bath) - @contents().liters
  }

  if @is_over() { return none }
  if @stage is not :fill { return @cycles.last() }
  Cycle.fill(@job, try @next_bath(), @contents(), @is_rinse_chosen)
}

// How many baths have been drained, which is also the position of the current one.
pub fn Wash.position(self) -> Int {
  claim if @stage is :fill | :finished { result == @cycles.size }
  claim if @stage is not :fill | :finished | :abandoned { result == @cycles.size - 1 }

  @cycles.count(cycle => cycle.is_drained())
}

// Whether there's a bath in the drum, and not just wet cloth.
pub fn Wash.is_filled(self) -> Bool { @position() < @cycles.size }

// The stand that hasn't ended, if there is one.
pub fn Wash.standing(self) -> Stand? {
  last = try @stands.last()
  if last.ended is none { last } else { none }
}

// The mg/kg that the jeans brought into a bath, or none if no earlier product counted toward it.
pub fn Wash.residue_before(self, position: Size, substance: Substance) -> Int? {
  if not is_tracked(substance, @cycles[..position].map(cycle => cycle.bath)) { return none }
  @cycles[position].before.residue.mg_per_kg(substance, @job.kg)
}

pub fn Wash.can_rinse_first(self) -> Bool {
  @edition.has(:extra_rinses) and @stage is :fill and @current()?.origin is some(:recipe)
}

// The least and the most fresh liters that the operator may say he filled, if he may say so now.
pub fn Wash.fill_range(self) -> (Int, Int)? {
  claim every liters: Int {
    (result is some((least, most)) and least <= liters <= most)
      == (@stage is :fill and @edition.has(:other_fills) and is_fit_fill(self, liters))
  }

  if @stage is not :fill or not @edition.has(:other_fills) { return none }
  held = @contents().liters
  (@job.least_liters() - held, @job.machine.max_liters - held)
}

pub fn Wash.can_fill_with(self, fresh_liters: Int) -> Bool {
  @fill_range() is some((least, most)) and least <= fresh_liters <= most
}

// The doses whose products the operator may say he added more of. That's all of a bath's, from its
// last dose until its drain.
pub fn Wash.doses_to_top_up(self) -> List<Dose> {
  if not @edition.has(:top_ups) or @stage is not :ready(_) | :running | :shade | :drain {
    return []
  }

  @cycles[@cycles.size - 1].bath.doses
}
