import ./fixtures { small_job }

fn ticket(number: Int, machine_id: Int) -> Ticket {
  Ticket { number, machine_id, lot: "", operator: "", is_practice: false, loaded: Moment.epoch() }
}

test "numbers go on from the highest, and not from the last or the count" {
  expect next_number([]) == 1
  expect next_number(["10", "stray", "9"]) == 11
}

test "a batch holds its machine until it ends, and its number for good" {
  var batches = Map<Text, Batch>()
  batches["1"] = Batch(ticket(1, 7), small_job())
  expect admit(batches, [], ticket(2, 7), small_job()) fails Clash.machine_is_busy
  expect admit(batches, [], ticket(2, 8), small_job()) succeeds

  batches["1"].record(:abandoned, Moment.epoch())
  expect admit(batches, [], ticket(2, 7), small_job()) succeeds
  expect admit(batches, ["2"], ticket(each(1, 2), 7), small_job()) fails Clash.number_is_taken
}
