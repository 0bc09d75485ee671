import ./geometry

test "a position is printed without trailing zeros, and never as -0" {
  (given, printed) = each(
    ("6.50,2.5,0", "6.5,2.5,0"),
    ("-0,-0.000,-0", "0,0,0"),
    ("-0.001,100.000,+10", "-0.001,100,10"),
    ("+007.010,-1.250,-3", "7.01,-1.25,-3"),
    (
      "999999999999999.999,-1000000000000000.000,1000000000000000",
      "999999999999999.999,-1000000000000000,1000000000000000",
    ),
  )

  expect Position.read(given)?.text() == printed
}

test "anything else is malformed" {
  expect Position.read(
    each("", "1,2", "1,2,3,", "1,2,3,4", "0,0,0.5", "0,0,1.0", "0,0,1000000000000001")
  ) is none
  number = each(
    "",
    "-",
    ".",
    ".5",
    "-.5",
    "1.",
    "1.2345",
    "1.0000",
    "1e3",
    "1.5e1",
    "1.-5",
    "1.2.3",
    " 1",
    "nan",
    "1000000000000000.001",
    "-1000000000000000.001",
    "9223372036854775807",
    "99999999999999999999",
  )

  expect Position.read("{number},0,0") is none and Position.read("0,{number},0") is none
}

test "a position below zero is between the right cells" {
  position = Position.read("-0.25,-2.001,-3") else panic("that's a position")
  expect position.figure(Character { width: 1, depth: 2, height: 3 }).fine_box()
    == geometry.Cuboid(-250, -2001, -3000, 1000, 2000, 3000)
}
