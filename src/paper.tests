import ./samples { a4 }

test "paper is given by name, or by its sides in either order" {
  expect Paper.parse("A4") == Paper { width: 210, height: 297 }
  expect Paper.parse("A3") == Paper { width: 297, height: 420 }
  expect Paper.parse("letter") == Paper { width: 215.9, height: 279.4 }
  expect Paper.parse("305x305") == Paper { width: 305, height: 305 }
  expect Paper.parse(each("100x2000", "2000x100")) == Paper { width: 100, height: 2000 }
}

test "other sizes are refused" {
  expect Paper.parse(each("99x297", "297x99", "100x2001", "99999999999999999999x100")) is none
}

test "other spellings are refused" {
  text = each("", "A5", "a4", "210", "210x", "210x297x300", "210.5x297", "+210x297", "210 x 297")
  expect Paper.parse(text) is none
}

test "every size of square from 5 to 300 mm is read exactly" {
  for tenths in 50..=3000 {
    expect parse_square("{tenths / 10}.{tenths % 10}")?.units == tenths
    if tenths % 10 == 0 { expect parse_square("{tenths / 10}")?.units == tenths }
  }

  expect parse_square("007.5")?.units == 75
}

test "other sizes of square are refused" {
  expect parse_square(each("0", "4", "4.9", "300.1", "301", "922337203685477581", "9".repeat(30)))
    is none
}

test "other spellings of a square's size are refused" {
  text = each(
    "",
    ".",
    "20.",
    ".5",
    "12.70",
    "12.75",
    "12.7.1",
    "12,7",
    "12.x",
    "+20",
    "-20",
    "2e1",
    "1.2e1",
    "20mm",
    " 20",
    "20 ",
    "1_0",
    "２０",
  )
  expect parse_square(text) is none
}

test "squares are rounded down to a tenth of a millimetre" {
  expect a4.fit(5, 7) == Fit { square: 36.7, is_turned: false }
  expect a4.fit(6, 7) == Fit { square: 31.6, is_turned: false }
}

test "a cutout is turned only if its squares gain a whole tenth" {
  square = Paper { width: 305, height: 305 }
  expect square.fit(5, 7) == Fit { square: 40.7, is_turned: true }
  expect square.fit(7, 7) == Fit { square: 37.8, is_turned: false }

  // This has 9.00 mm upright and 9.09 mm turned.
  expect Paper { width: 120, height: 139 }.fit(5, 11) == Fit { square: 9, is_turned: false }
}

test "squares of 5 mm fit, and smaller ones don't" {
  expect a4.fit(38, 51) == Fit { square: 5, is_turned: false }
  expect a4.fit(39, 51) is none and a4.fit(38, 52) is none
}

test "squares of a given size may reach the margins, and are never shrunk to fit" {
  expect a4.fit_at(5, 7, 15) == Fit { square: 15, is_turned: false }
  expect a4.fit_at(5, 6, 38) == Fit { square: 38, is_turned: false }
  expect a4.fit_at(5, 6, 38.1) is none
  expect a4.fit_at(5, 10, 25.7) == Fit { square: 25.7, is_turned: false }
  expect a4.fit_at(5, 10, 25.8) is none
}

test "at a given size, a cutout is turned only if it doesn't fit upright" {
  square = Paper { width: 305, height: 305 }
  expect square.fit_at(5, 7, 37.8) == Fit { square: 37.8, is_turned: false }
  expect square.fit_at(5, 7, 37.9) == Fit { square: 37.9, is_turned: true }
  expect square.fit_at(5, 7, 40.7) == Fit { square: 40.7, is_turned: true }
  expect square.fit_at(5, 7, 40.8) is none
}
