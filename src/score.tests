import ./helpers { points }

test "a number reads the same however it's spelled" {
  expect points(each("1.5", "1.50", "+01.5", "15e-1", ".15E1")).text() == "1.5"
  expect points(each("0", "-0.0", "0e999")).text() == "0"
  expect points("-1200").text() == "-1200"
}

test "anything else isn't a score" {
  text = each("", "-", "nan", "inf", "1,5", "1 2", "0x10", "1e400", "1e-401", "1e99999999999999999")
  expect Points.read(text) is none
}

test "the largest and smallest floats are scores" {
  expect points("1.7976931348623157e308").exceeds(points("4.9406564584124654e-324"))
  expect points("4.9406564584124654e-324").exceeds(points("0"))
}

test "scores that a float couldn't tell apart aren't a tie" {
  expect Goal.maximize.prefers(points("9007199254740993"), points("9007199254740992"))
  expect Goal.minimize.prefers(points("0.1"), points("0.10000000000000000001"))
}

test "a gain is exact, and positive in the goal's direction" {
  expect Goal.maximize.gain(points("0.3"), points("0.4")).text() == "0.1"
  expect Goal.minimize.gain(points("2"), points("-0.5")).text() == "2.5"
}

test "numbers are read in the order of their values" (a: i32, b: i32, shift: u8) {
  expect points("{a}e-{shift}").exceeds(points("{b}e-{shift}")) == (a > b)
  expect points("{a}e-{shift}") == points(points("{a}e-{shift}").text())
}
