import ./box { Cuboid }
import ./samples { a4, slit_net }
import ./surface { Surface }

fn sample_sheet() -> Text {
  cutout = slit_net()
  net = Net.of(cutout, Surface.new(Cuboid.of(1, 1, 5)), Surface.new(Cuboid.of(1, 2, 3)))
  draw(net, a4, a4.fit(cutout.columns, cutout.rows) else panic("it should fit"))
}

test "the key names each box beside its own line, with its finished size" {
  sheet = sample_sheet()
  (group, label) = each(
    ("cut", "Cut"),
    ("slit", "Slit"),
    ("fold-first", "Fold for 1x1x5 only: 28.5x28.5x142.5 mm"),
    ("fold-second", "Fold for 1x2x3 only: 28.5x57.0x85.5 mm"),
    ("fold-both", "Fold for both boxes"),
    ("bar", "50 mm at full size"),
  )

  rest = sheet.cut_text("id=\"key-{group}\"").1 else panic("the key should have that line")
  expect rest.cut_text("</text>").0.ends_with(">{label}")
}

test "no two kinds of line look alike" {
  looks = Action.all.map(action => "{pen_for(action).width} {pen_for(action).dashes}")
  expect Set.of(looks).size == 5
}
