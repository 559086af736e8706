// Returns the points of a series with these parts, or the complaint about it.
fn points_of(first: Str, parts: Str) -> Text {
  (concentration, unit) = units.read_concentration(first) catch e { panic("{e.message}") }
  points = concentrations(Entry.parse("series S: {parts}"), concentration, unit.measure) catch e {
    return e.message
  }

  points.map(point => unit.show(point)).join(", ")
}

test "each point is divided exactly from the first, and then rounded half up" {
  expect points_of("20 mM", "factor 3, points 3") == "20 mM, 6.66667 mM, 2.22222 mM"

  // Dividing the rounded point before it would make the last 0.987653x.
  expect points_of("5x", "factor 1.5, points 5") == "5x, 3.33333x, 2.22222x, 1.48148x, 0.987654x"

  expect points_of("2.00001x", "factor 2, points 2") == "2.00001x, 1.00001x"
  expect points_of("2.000009999999999x", "factor 2, points 2") == "2.000009999999999x, 1x"
  expect points_of("10000 M", "factor 1.010001, points 24").ends_with(", 7954.24 M")
}

test "spaced points are exact, and the last may be a blank" {
  expect points_of("4 mM", "spacing 2000 uM, points 3") == "4 mM, 2 mM, 0 mM"
  expect points_of("1 M", "spacing 1 nM, points 2") == "1 M, 0.999999999 M"
  expect points_of("4 mM", "spacing 2 mM, points 4") == "point S4 would be below zero"
}

test "a point is never rounded further to make it fit" {
  expect points_of("1 fM", "factor 1000, points 2") == "1 fM, 0.001 fM"
  expect points_of("0.01 fM", "factor 10.000005, points 2") == "0.01 fM, 0.001 fM"
  expect points_of("0.01 fM", "factor {each("10.000006", "4", "1000")}, points 2")
    == "point S2 would have too many decimal places"
}

test "a series' parts have limits" {
  expect points_of("1.01x", "factor 1.01, points 2") == "1.01x, 1x"
  expect points_of("0 mM", "factor 2, points 2") == "a series' concentration can't be zero"
  for (parts, complaint) in [
    ("points 2", "the factor or the spacing is missing"),
    ("factor 2", "the number of points is missing"),
    ("factor 2, spacing 1 uM, points 2", "a series has a factor or a spacing, but not both"),
    ("factor 2, points 1", "a series has from 2 to 24 points"),
    ("factor 2, points 25", "a series has from 2 to 24 points"),
    ("factor 2, points 2.5", "points \"2.5\": the number has too many decimal places"),
    ("factor 2, points -3", "points \"-3\": expected a number with no unit, such as 2"),
    ("factor 2x, points 2", "factor \"2x\": expected a number with no unit, such as 2"),
    ("factor 1.009999, points 2", "the factor has to be from 1.01 to 1000"),
    ("factor 1000.000001, points 2", "the factor has to be from 1.01 to 1000"),
    ("factor 2.0000001, points 2", "factor \"2.0000001\": the number has too many decimal places"),
    ("spacing 0 uM, points 2", "the spacing can't be zero"),
    (
      "spacing 1 ug/L, points 2",
      "the spacing and the concentration have to be in the same kind of unit",
    ),
  ] {
    expect points_of("1 mM", parts) == complaint
  }
}
