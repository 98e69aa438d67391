test "a late close keeps the rhythm, unless that would leave under half a week" {
  (schedule, due) = (Schedule { week_length: 10h }, Moment.epoch())
  expect schedule.next_close(due, due + 1s) == due + 10h
  expect schedule.next_close(due, due + 5h) == due + 10h
  expect schedule.next_close(due, due + 6h) == due + 16h
  expect schedule.next_close(due, due + 1000h) == due + 1010h
}
