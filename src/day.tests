const night = Hours { opens: 22 * 60, closes: 4 * 60 }

expect Hours.read("22:00-04:00") == night
expect Hours.read("00:00-24:00") == Hours { opens: 0, closes: 0 }

test "text that isn't two times of day with a dash between isn't read as hours" {
  text =
    each("", "22:00", "24:00-01:00", "1:00-02:00", "01:60-02:00", "+1:00-02:00", "01:00-02:00-")
  expect Hours.read(text) is none
}

test "hours read back as they're printed" (hours: Hours) { expect Hours.read("{hours}") == hours }

test "a run has to end by closing time, even across midnight" {
  expect night.allow(22 * 60, 360) and night.allow(3 * 60, 60)
  expect not night.allow(3 * 60, 61) and not night.allow(22 * 60 - 1, 10)
}

test "hours that last all day allow any run" (opens: Minute, start: Minute, minutes: Length) {
  expect Hours { opens, closes: opens }.allow(start, minutes)
}
