import ./fixtures { small_job }
import ./forecast { expected_time }

fn after(actions: [Action]) -> Wash {
  var wash = Wash(small_job())
  for action in actions { wash.apply(action, expected_time(wash, Moment.epoch())) }
  wash
}

fn enzyme_bath(cellulase: Grams = 1000) -> List<Action> {
  [:filled, :dosed(250), :dosed(cellulase), :started, :stopped, :judged(:matches), :drained]
}

const rinse: List<Action> = [:filled, :started, :stopped, :drained]

fn next_fill(wash: Wash) -> Text {
  cycle = wash.current() else return "none"
  "{cycle.bath.name}: {cycle.before.liters} + {cycle.fresh_liters}"
}

test "rinses are added until the enzyme is down to the softener's limit" {
  // The cloth keeps a fifth of 1,000 g, which is 2,000 mg/kg, and then a tenth of that.
  expect next_fill(after([])) == "Enzyme: 0 + 500"
  expect next_fill(after(enzyme_bath())) == "Added rinse: 100 + 900"
  expect next_fill(after(enzyme_bath() + rinse)) == "Softener: 100 + 300"
}

test "the rinses follow what was really dosed" {
  expect next_fill(after(enzyme_bath(cellulase: 100))) == "Softener: 100 + 300"
  expect next_fill(after(enzyme_bath(cellulase: 1001) + rinse)) == "Added rinse: 100 + 900"
  expect next_fill(after(enzyme_bath(cellulase: 1001) + rinse + rinse)) == "Softener: 100 + 300"
}

test "the last drain finishes the wash, and nothing can follow it" {
  whole = enzyme_bath() + rinse + [:filled, :dosed(2000), :started, :stopped, :drained]
  expect after(whole).stage == :finished
  expect after(whole).contents().liters == 55
  expect after(whole + [:abandoned]) fails OutOfTurn {}
}

test "a step can't be skipped or done twice" {
  expect after([:started]) fails OutOfTurn {}
  expect after([:filled, :filled]) fails OutOfTurn {}
  expect after([:filled, :dosed(250), :started]) fails OutOfTurn {}
  expect after([:abandoned, :filled]) fails OutOfTurn {}
}

const to_shade_check: List<Action> = [:filled, :dosed(250), :dosed(1000), :started, :stopped]
const extension: List<Action> = [:judged(:too_dark), :started, :stopped]

test "the last extension is cut short, and then a dark shade is drained anyway" {
  wash = after(to_shade_check + extension + extension + extension + [:judged(:too_dark)])
  expect wash.checks.map(check => check.extra_minutes) == [5, 5, 2, 0]
  expect wash.runs.map(run => run.minutes) == [40, 5, 5, 2]
  expect wash.stage == :drain
}

test "a shade that matches or is too light gets no extension" {
  wash = after(to_shade_check + [:judged(each(Shade.matches, Shade.too_light))])
  expect wash.stage == :drain and wash.extended_minutes() == 0
}

test "two baths with shade checks share one allowance" {
  var job = small_job()
  job.recipe.baths[1] = job.recipe.baths[0]
  var wash = Wash(job)
  first = to_shade_check + extension + extension + [:judged(:matches), :drained]
  for action in first + to_shade_check { wash.apply(action, Moment.epoch()) }
  expect wash.next_extension() == 2
}

// The extensions that a dark shade gets, if its runs take these times and any others are on time.
fn extensions(
  times: [Duration],
  is_practice: Bool = false,
  edition: Edition = newest_edition,
) -> List<Int> {
  var wash = Wash(small_job(), is_practice: is_practice, edition: edition), now = Moment.epoch()
  for action in to_shade_check[..3] { wash.apply(action, now) }
  while wash.stage is :ready(minutes) {
    wash.apply(:started, now)
    now += times.get(wash.checks.size) else (minutes * (if is_practice { 1s } else { 1m }))
    for action in [Action.stopped, :judged(:too_dark)] { wash.apply(action, now) }
  }

  wash.runs[1..].map(run => Int(run.minutes))
}

test "the runs' whole seconds over are added up, and 60 in all are free" {
  expect extensions([40m + 20.9s, 5m + 20.9s, 5m + 20.9s]) == [5, 5, 2]
  expect extensions([40m + 20s, 5m + 20s, 5m + 21s]) == [5, 5, 1]
  expect extensions([41m, 5m + 59s]) == [5, 5, 1]
  expect extensions([41m, 6m]) == [5, 5]
  expect extensions([41m + 59s, 6m + 59s]) == [5, 4]
  expect extensions([10m, 8m]) == [5, 4]
  expect extensions([each(52m, 1h * 24 * 365 * 1000)]) == []
}

test "under earlier rules each late run is rounded down alone, and an early stop gives nothing back" {
  edition = each(Edition.second, Edition.third, Edition.fourth)
  expect extensions([41m, 6m, 6m], edition: edition) == [5, 5, 2]
  expect extensions([41m + 1s], edition: edition) == [5, 5, 1]
  expect extensions([41m + 59s, 6m + 59s], edition: edition) == [5, 5]
  expect extensions([10m, 1m, 1m], edition: edition) == [5, 5, 2]
  expect extensions([10m, 8m], edition: edition) == [5, 4]
  expect extensions([each(52m, 1h * 24 * 365 * 1000)], edition: edition) == []
}

test "a practice run is late after a real minute, and by the minutes that its timer shows" {
  expect extensions([40s + 1m], is_practice: true) == [5, 5, 2]
  expect extensions([41s + 1m], is_practice: true) == []
}

test "under the first rules, a late run uses up nothing" {
  expect extensions([1h, 20m], edition: :first) == [5, 5, 2]
}

const to_extension: List<Action> = to_shade_check + [:judged(:too_dark)]

test "an extension takes the minutes of its last change, and the next is the usual length" {
  changes: List<Action> = [:changed_minutes(12), :changed_minutes(4), :started, :stopped]
  wash = after(to_extension + changes + extension + extension + [:judged(:too_dark)])
  expect wash.runs.map(run => run.minutes) == [40, 4, 5, 3]
  expect wash.checks.map(check => check.extra_minutes) == [4, 5, 3, 0]
}

test "only an extension that hasn't begun can be changed" {
  steps = to_shade_check + extension + [:judged(:matches), :drained] + rinse + [:filled, :dosed(1)]
  taken = each(0..=steps.size)
  expect after(steps[..taken]).can_change_to(1) == (taken == to_extension.size)
  expect after(to_extension + [:abandoned, :changed_minutes(1)]) fails OutOfTurn {}
}

// The minutes that a first extension can be changed to, if the run before it took `length`.
fn changes_taken(
  maximum: Allowance,
  usual: Minutes = 5,
  length: Duration = 40m,
  edition: Edition = newest_edition,
) -> List<Int> {
  var job = small_job()
  (job.recipe.extension_minutes, job.recipe.max_extension_minutes) = (usual, maximum)
  var wash = Wash(job, edition: edition), taken = List<Int>()
  for action in to_extension[..4] { wash.apply(action, Moment.epoch()) }
  for action in to_extension[4..] { wash.apply(action, Moment.epoch() + length) }
  for minutes in -1..=241 {
    wash.apply(:changed_minutes(minutes), Moment.epoch() + length) catch _ { continue }
    taken.push(minutes)
  }

  taken
}

test "a change takes 1 to 30 minutes, and no more than the maximum has left" {
  expect changes_taken(240, usual: each(1, 5, 240)) == List.filled_by(30, i => i + 1)
  expect changes_taken(3) == [1, 2, 3]
  expect changes_taken(12, length: 48m + 59s) == [1, 2, 3, 4]
  expect changes_taken(12, length: 52m) == []
  expect after(to_shade_check + extension + [:judged(:too_dark)]).most_for_extension() == 7
}

test "under earlier rules, no extension can be changed" {
  expect changes_taken(12, edition: each(Edition.first, Edition.second, Edition.third)) == []
}

test "more of a product counts as its dose does, from the bath's last dose until its drain" {
  steps = enzyme_bath()
  taken = each(0..=steps.size)
  before = after(steps[..taken])
  var wash = copy before
  if taken < 3 or taken == steps.size {
    expect wash.apply(:added_more(1, 7), Moment.epoch()) fails OutOfTurn {}
    return
  }

  expect wash.apply(:added_more(2, 7), Moment.epoch()) fails OutOfTurn {}
  for dose in [1, 0, 1] { wash.apply(:added_more(dose, 7), Moment.epoch() + 1h) }
  expect wash.contents().residue.amount(:enzyme) == 1_014_000_000
  expect wash.contents().residue.amount(:acid) == 257_000_000
  expect (wash.stage, wash.runs, wash.stands) == (before.stage, before.runs, before.stands)
}

// The enzyme that's left by a rinse of 4 min, which has shade checks and is run for these times.
fn left_by_rinse(
  times: [Duration],
  is_practice: Bool = false,
  edition: Edition = newest_edition,
) -> Int {
  var job = small_job(), bath = job.recipe.rinse.bath()
  bath.has_shade_check = true
  job.recipe.baths.insert(1, bath)
  var wash = Wash(job, is_practice: is_practice, edition: edition), now = Moment.epoch()
  for action in enzyme_bath() + [:filled] { wash.apply(action, now) }
  for i, time in times {
    wash.apply(:started, now)
    now += time
    wash.apply(:stopped, now)
    wash.apply(:judged(if i < times.size - 1 { :too_dark } else { :matches }), now)
  }

  wash.apply(:drained, now)
  expect wash.contents().liters == 100
  wash.contents().residue.mg_per_kg(:enzyme, 100)
}

test "a rinse counts once its runs together come to half its own minutes" {
  expect left_by_rinse([each(-1h, 0s, 2m - 1ms)]) == 2000
  expect left_by_rinse([each(2m, 1h * 24 * 365 * 1000)]) == 200
  expect left_by_rinse([1m, 59s]) == 2000
  expect left_by_rinse([1m, 1m]) == 200
  expect left_by_rinse([1999ms], is_practice: true) == 2000
  expect left_by_rinse([2s], is_practice: true) == 200
}

test "under earlier rules, a rinse counts however short" {
  expect left_by_rinse([0s], edition: each(Edition.first, Edition.second)) == 200
}
