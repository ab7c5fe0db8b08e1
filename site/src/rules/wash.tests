import ./fixtures { small_job }

fn after(actions: [Action]) -> Wash {
  var wash = Wash(small_job())
  for action in actions { wash.apply(action, Moment.epoch()) }
  wash
}

fn enzyme_bath(cellulase: Grams = 1000) -> List<Action> {
  [:filled, :dosed(250), :dosed(cellulase), :started, :stopped, :drained]
}

const rinse: List<Action> = [:filled, :started, :stopped, :drained]

fn next_fill(wash: Wash) -> Text {
  cycle = wash.current() else return "none"
  "{cycle.bath.name}: {cycle.before.liters} + {cycle.fresh_liters}"
}

test "rinses are added until the enzyme is down to the softener's limit" {
  // The cloth keeps a fifth of 1,000 g, which is 2,000 mg/kg, and then a tenth of that.
  expect next_fill(after([])) == "Enzyme: 0 + 500"
  expect next_fill(after(enzyme_bath())) == "Added rinse: 100 + 900"
  expect next_fill(after(enzyme_bath() + rinse)) == "Softener: 100 + 300"
}

test "the rinses follow what was really dosed" {
  expect next_fill(after(enzyme_bath(cellulase: 100))) == "Softener: 100 + 300"
  expect next_fill(after(enzyme_bath(cellulase: 1001) + rinse)) == "Added rinse: 100 + 900"
  expect next_fill(after(enzyme_bath(cellulase: 1001) + rinse + rinse)) == "Softener: 100 + 300"
}

test "the last drain finishes the wash, and nothing can follow it" {
  whole = enzyme_bath() + rinse + [:filled, :dosed(2000), :started, :stopped, :drained]
  expect after(whole).stage == :finished
  expect after(whole).contents().liters == 55
  expect after(whole + [:abandoned]) fails OutOfTurn {}
}

test "a step can't be skipped or done twice" {
  expect after([:started]) fails OutOfTurn {}
  expect after([:filled, :filled]) fails OutOfTurn {}
  expect after([:filled, :dosed(250), :started]) fails OutOfTurn {}
  expect after([:abandoned, :filled]) fails OutOfTurn {}
}
