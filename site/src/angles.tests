test "a longitude is in degrees, or in hours if it has parts" {
  expect read_longitude("187.5") == 675_000_000 and read_longitude("12:30:00") == 675_000_000
  expect read_longitude("12 30 00.1") == 675_001_500 and read_longitude("187,5") == 675_000_000
}

test "the wrap can be written from either side" {
  expect read_longitude("360") == 0 and read_longitude("359.99999999") == 0
  expect read_longitude("-0.001") == read_longitude("359.999")
}

test "a latitude just south of the equator keeps its sign" {
  expect read_latitude("-00:30:15") == -1_815_000 and read_latitude("+00 30 15") == 1_815_000
}

test "what isn't an angle is refused" {
  text = each(
    "",
    "north",
    "NaN",
    "inf",
    "361",
    "-999",
    "1e300",
    "12:60:00",
    "12:-5:00",
    "12:",
    "1.5 2.5",
    "1:2:3:4",
  )
  expect read_longitude(text) is none and read_latitude(text) is none
}

expect read_latitude("90.0001") is none and read_longitude("25:00:00") is none

expect read_arcseconds("0.00002") == 1
  and read_arcseconds("0") == 0
  and read_arcseconds("-1") is none
