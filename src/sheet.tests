import ./samples { a4, cross, slit_net, surface_of }

fn sample_sheet() -> Text {
  cutout = slit_net()
  net = Net.of(cutout, surface_of("1x1x5"), surface_of("1x2x3"))
  draw(net, a4, a4.fit(cutout.columns, cutout.rows) else panic("it should fit"))
}

test "the key names each box beside its own line, with its finished size" {
  sheet = sample_sheet()
  (group, label) = each(
    ("cut", "Cut"),
    ("slit", "Slit"),
    ("fold-first", "Fold for 1x1x5 only: 28.5x28.5x142.5 mm"),
    ("fold-second", "Fold for 1x2x3 only: 28.5x57.0x85.5 mm"),
    ("fold-both", "Fold for both boxes"),
    ("bar", "50 mm at full size"),
  )

  rest = sheet.cut_text("id=\"key-{group}\"").1 else panic("the key should have that line")
  expect rest.cut_text("</text>").0.ends_with(">{label}")
}

// Returns where each stretch of ink starts and stops along a line in a group, as SVG draws it.
fn ink_along(length: Distance, sheet: Str, group: Str) -> List<(Distance, Distance)> {
  rest = sheet.cut_text("id=\"{group}\"").1 else panic("the sheet should have that group")
  value = rest.cut_text("stroke-dasharray=\"").1 else panic("the group should have dashes")
  dashes = value.cut('"').0
  if dashes == "none" { return [(0, length)] }
  steps = dashes.words().map(word => Distance.read(word) else panic("that should be a length"))
  var stretches = List<(Distance, Distance)>(), at: Distance = 0, i = 0
  while at < length {
    step = steps[i % steps.size]
    if i % 2 == 0 and step > 0 { stretches.push((at, min(at + step, length))) }
    at += step
    i += 1
  }

  stretches
}

// A cube's net is small enough for squares of any size, and even an empty group has its dashes.
fn sheet_at(square: Length) -> Text {
  cube = surface_of("1x1x1")
  cutout = cross()
  paper = Paper { width: 2000, height: 2000 }
  fit = paper.fit_at(cutout.columns, cutout.rows, square) else panic("it should fit")
  draw(Net.of(cutout, cube, cube), paper, fit)
}

test "at every size, cuts and slits reach their ends, and folds stay 1 mm clear of theirs" {
  for tenths in 50..=3000 {
    square = Length.units(tenths)
    (sheet, edge) = (sheet_at(square), distance(square))
    for group in ["cut", "slit"] { expect ink_along(edge, sheet, group) == [(0, edge)] }
    for group in ["fold-first", "fold-second", "fold-both"] {
      stretches = ink_along(edge, sheet, group)
      expect stretches.size >= 2
      expect stretches.all(((start, stop)) => start >= 1 and stop <= edge - 1)
    }
  }
}

// Names a line's marks in order, by how they'd strike the eye.
fn look_of(length: Distance, sheet: Str, group: Str) -> Text {
  marks = ink_along(length, sheet, group).map(((start, stop)) => stop - start)
  marks.map(mark => if mark <= 0.5 { "." } else if 1 <= mark <= 2 { "-" } else { "solid" }).join("")
}

test "no two kinds of line look alike, even on a 5 mm edge, and the key shows more of the same" {
  sheet = sheet_at(5)
  groups = Action.all.map(action => pen_for(action).group)
  expect groups.map(group => look_of(5, sheet, group)) == ["solid", "solid", "--", "...", "-."]
  expect groups.map(group => look_of(9, sheet, "key-{group}"))
    == ["solid", "solid", "----", ".......", "-.-."]
  expect pen_for(:cut).width == "0.35" and pen_for(:slit).width == "1"
}
