import ./box { Cuboid }
import ./samples { slit_net }
import ./surface { Surface }

test "a net is drawn with its slit, and each box's folds" {
  net = Net.of(slit_net(), Surface.new(Cuboid.of(1, 1, 5)), Surface.new(Cuboid.of(1, 2, 3)))
  expect draw(net) == """
    1x1x5                    1x2x3
    +---+---+---+---+        +---+---+---+---+
    | 1 : 3 : 6   6 |        | 3   3 : 5   5 |
    +---+...+---+###+        +---+...+---+###+
        | 5 |   | 2 |            | 1 |   | 6 |
    +---+   +   +   +        +---+   +   +   +
    | 1 : 5 |   | 2 |        | 1   1 |   | 6 |
    +---+   +---+   +---+    +---+   +---+   +---+
        | 5 : 6 : 2 : 1 |        | 1 : 5 : 6   6 |
        +---+   +---+---+        +---+...+---+---+
            | 6 |                    | 4 |
        +---+   +                +---+   +
        | 5 : 6 |                | 1 : 4 |
        +---+...+                +---+...+
            | 4 |                    | 2 |
            +...+---+                +   +---+
            | 1 : 2 |                | 2 : 6 |
        +---+   .   +            +---+   .   +
        | 5 : 1 : 2 |            | 1 : 2 : 6 |
        +---+---+---+            +---+---+---+

    """
}
