test "a length is a whole number of seconds, minutes or hours, from 1s to 720h" {
  (written, duration) = each(
    ("1s", 1s),
    ("180s", 3m),
    ("2592000s", 720h),
    ("1m", 60s),
    ("007m", 7m),
    ("43200m", 720h),
    ("2h", 120m),
    ("720h", 720h),
  )

  expect Length.read(written)?.duration == duration
}

test "a length that's too short or too long is refused, however large its number" {
  expect Length.read(each("0s", "0m", "0h", "2592001s", "43201m", "721h")) is none
  expect Length.read(each("5124095577h", "9223372036854775807h", "18446744073709551617s")) is none
}

test "nothing else is a length" {
  expect Length.read(each("", "h", "2", "2d", "2H", "2000ms", "1.5h", "1h30m", "1_0s")) is none
  expect Length.read(each("+2h", "-2h", " 2h", "2 h", "2h ", "٢h", "2é")) is none
}
