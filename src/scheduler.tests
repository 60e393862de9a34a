fn holders(writers: Size, write_rate: Size) -> List<Task> {
  var schedule = Schedule.new(random.new(1), writers, write_rate)
  List.filled_by(8000, _ => {
    schedule.pass()
    schedule.holder
  })
}

test "the writers share their part of the turns evenly" {
  drawn = holders(3, 300)
  task = each(Task.migration, Task.writer(0), Task.writer(1), Task.writer(2))
  expect 1850 < drawn.count(holder => holder == task) < 2150
}

test "with no writers or no writes, every turn is the migration's" {
  expect holders(0, 300).all(holder => holder is :migration)
  expect holders(3, 0).all(holder => holder is :migration)
}
