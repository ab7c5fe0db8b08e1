import ./fixtures { small_job, test_ticket }

test "numbers go on from the highest, and not from the last or the count" {
  expect next_number([]) == 1
  expect next_number(["10", "stray", "9"]) == 11
}

test "a batch holds its machine until it ends, and its number for good" {
  var batches = Map<Text, Batch>()
  batches["1"] = Batch(test_ticket(number: 1, machine_id: 7), small_job())
  expect admit(
    batches,
    [],
    test_ticket(number: 2, machine_id: 7),
    small_job(),
  ) fails Clash.machine_is_busy
  expect admit(batches, [], test_ticket(number: 2, machine_id: 8), small_job()) succeeds

  batches["1"].record(:abandoned, Moment.epoch())
  expect admit(batches, [], test_ticket(number: 2, machine_id: 7), small_job()) succeeds
  expect admit(
    batches,
    ["2"],
    test_ticket(number: each(1, 2), machine_id: 7),
    small_job(),
  ) fails Clash.number_is_taken
}
