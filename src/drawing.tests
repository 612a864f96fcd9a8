import ./box { Cuboid }
import ./plain_drawing
import ./samples { SmallSide, any_net, slit_net, surface_of }
import ./surface { Surface }

fn drawn(net: Net) -> Text {
  var text = List<u8>()
  draw(net, edit text)
  text.into_text_lossy()
}

test "a net is drawn with its slit, and each box's folds" {
  net = Net.of(slit_net(), surface_of("1x1x5"), surface_of("1x2x3"))
  expect drawn(net) == """
    1x1x5                    1x2x3
    +---+---+---+---+        +---+---+---+---+
    | 1 : 3 : 6   6 |        | 3   3 : 5   5 |
    +---+...+---+###+        +---+...+---+###+
        | 5 |   | 2 |            | 1 |   | 6 |
    +---+   +   +   +        +---+   +   +   +
    | 1 : 5 |   | 2 |        | 1   1 |   | 6 |
    +---+   +---+   +---+    +---+   +---+   +---+
        | 5 : 6 : 2 : 1 |        | 1 : 5 : 6   6 |
        +---+   +---+---+        +---+...+---+---+
            | 6 |                    | 4 |
        +---+   +                +---+   +
        | 5 : 6 |                | 1 : 4 |
        +---+...+                +---+...+
            | 4 |                    | 2 |
            +...+---+                +   +---+
            | 1 : 2 |                | 2 : 6 |
        +---+   .   +            +---+   .   +
        | 5 : 1 : 2 |            | 1 : 2 : 6 |
        +---+---+---+            +---+---+---+

    """
}

test "it draws what the plain version does" (a: SmallSide, b: SmallSide, c: SmallSide, seed: u64) {
  surface = Surface.new(Cuboid.of(a, b, c))
  net = Net.of(any_net(surface, seed), surface, surface)
  expect drawn(net) == plain_drawing.draw(net)
}
