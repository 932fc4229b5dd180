const oak = Thirst { planted: 100, daily: 10, most_days: 10 }

fn dose(day: DayNumber, liters: Size) -> Dose { Dose { day, liters } }

test "need builds from the day of planting, up to a limit" {
  expect oak.need_on(each(99, 100), []) == 0
  expect oak.need_on(106, []) == 60
  expect oak.need_on(each(110, 111, 900_000), []) == 100
}

test "water eases the need on its own day, and what's spare drains away" {
  expect oak.need_on(106, [dose(104, 25)]) == 35
  expect oak.need_on(106, [dose(101, 500)]) == 50
  expect oak.need_on(130, [dose(129, 40)]) == 70
}

test "water from before the planting or after the day doesn't count" {
  expect oak.need_on(106, [dose(90, 30), dose(107, 30)]) == 60
}

type NearbyDay = Int where 95 <= it <= 125

test "it matches a count that's made one day at a time" (
  given: List<(NearbyDay, u8)>,
  today: NearbyDay,
) {
  doses = given.map(((day, liters)) => dose(day, liters / 4))
  var need = 0
  for day in 101..=today {
    need = min(need + 10, 100)
    need = max(0, need - doses.filter(it => it.day == day).sum(it => it.liters))
  }

  expect oak.need_on(today, doses) == need
}
