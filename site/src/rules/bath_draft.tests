import ./fixtures { enzyme_bath, softener_bath }

test "a bath that's opened and kept is unchanged" {
  bath = each(enzyme_bath(), softener_bath())
  expect BathDraft.of(bath).bath() == bath
}

test "a dose that's half filled in isn't dropped quietly" {
  var draft = BathDraft.of(enzyme_bath())
  whole = DoseDraft { id: 2, product: "Salt", rate: 1, leaves: some(none) }
  draft.doses.push(
    each(
      DoseDraft { ..whole, rate: none },
      DoseDraft { ..whole, product: " " },
      DoseDraft { ..whole, leaves: none },
    )
  )
  expect draft.bath() is none
}

test "a bath keeps a limit for each substance, and the tighter of two" {
  var bath = softener_bath()
  bath.limits = Substance.all.map(substance => Limit { substance, mg_per_kg: 10 + Int(substance) })
  doubled = Bath { ..bath, limits: [Limit { substance: :acid, mg_per_kg: 99 }] + bath.limits }
  expect BathDraft.of(doubled).bath() == bath
}
