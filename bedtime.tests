test "a night lasts from 1 to 12 hours" {
  expect NightLength.of(each(3600, 43_200)) is not none
  expect NightLength.of(each(-3600, 0, 3599, 43_201)) is none
}

test "any one of its nightfalls names the same bedtime" {
  expect Bedtime(79_200 + each(-500, -1, 500) * day, 3600) == Bedtime(79_200, 3600)
  expect Bedtime(Int.max_value(), 3600).nightfall == Int.max_value() % day
}

test "a bedtime falls at its time, whatever the pet's age and the clock" (age: Age, now: Time) {
  nights = Bedtime(now, 3600).nights_for(age, now)
  expect nights.covers(age) and nights.seconds_to_change(age) == 3600
}
