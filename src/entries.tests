// The legend and some entries, just as the command should print them.

pub const legend = """
  Cut along --- and |, slit along ### and #, and fold away from you along ... and :
  Squares with the same number make one face, and opposite faces add up to 7.
  """

// The first two entries for 1x1x5 and 1x2x3.
pub const cutout_1 = """
  Cutout 1
  1x1x5                            1x2x3
      +---+                            +---+
      | 1 |                            | 1 |
  +---+...+---+                    +---+...+---+
  | 2   2   2 |                    | 5   5 : 3 |
  +---+---+...+---+                +---+---+...+---+
          | 6   6 |                        | 6   6 |
          +---+...+---+                    +---+   +---+
              | 5 : 4 |                        | 6 : 2 |
              +---+...+---+                    +---+   +---+
                  | 1 : 2 |                        | 2 : 1 |
              +---+   +---+                    +---+...+---+
              | 5 : 1 |                        | 6 : 4 |
          +---+   +---+                    +---+   +---+
          | 6 : 5 |                        | 6   6 |
          +---+   +---+                    +---+...+---+
              | 5 : 1 |                        | 5 : 4 |
              +---+   +                        +---+...+
                  | 1 |                            | 1 |
                  +...+---+                        +   +---+
                  | 3 : 2 |                        | 1   1 |
                  +---+...+---+                    +---+   +---+
                      | 6   6 |                        | 1 : 2 |
                      +...+---+                        +...+---+
                      | 5 |                            | 3 |
                      +---+                            +---+
  """

pub const cutout_2 = """
  Cutout 2
  1x1x5                        1x2x3
  +---+                        +---+
  | 1 |                        | 2 |
  +...+---+---+                +...+---+---+
  | 5   5 : 3 |                | 3 : 6   6 |
  +---+---+...+---+---+        +---+---+   +---+---+
          | 6 : 2 : 1 |                | 6   6 : 4 |
          +   .   +---+                +.......+---+
          | 6 : 2 |                    | 5   5 |
          +   .   +                    +.......+
          | 6 : 2 |                    | 1   1 |
          +---+   +---+                +---+   +---+
              | 2 : 1 |                    | 1 : 4 |
              +---+   +---+                +---+...+---+
                  | 1 : 5 |                    | 2 : 6 |
              +---+...+---+                +---+   +---+
              | 2 : 4 |                    | 1 : 2 |
          +---+...+---+                +---+   +---+
          | 6   6 |                    | 1   1 |
      +---+...+---+                +---+...+---+
      | 5   5 |                    | 5 : 3 |
      +...+---+                    +...+---+
      | 1 |                        | 6 |
      +---+                        +---+
  """

// The first three for 1x3x6 and 3x3x3, which are large enough to have scouts.
pub const scouted = """
  Cutout 1
  1x3x6                                    3x3x3
          +---+---+                                +---+---+
          | 1   1 |                                | 1   1 |
      +---+       +                            +---+       +
      | 1   1   1 |                            | 1   1   1 |
  +---+...........+---+                    +---+...........+---+
  | 3 : 2   2   2   2 |                    | 2 : 4   4   4 : 5 |
  +---+...............+                    +---+           .   +
      | 6   6   6   6 |                        | 4   4   4 : 5 |
  +---+           +---+                    +---+           +---+
  | 3 : 6   6   6 |                        | 2 : 4   4   4 |
  +---+           +---+                    +---+...........+---+
      | 6   6   6   6 |                        | 6   6   6 : 5 |
      +...............+---+---+                +           .   +---+---+
      | 5   5   5   5   5   5 |                | 6   6   6 : 5   5   5 |
  +---+.......................+---+---+    +---+           .           +---+---+
  | 3 : 1   1   1   1   1   1 : 4 : 6 |    | 2 : 6   6   6 : 5   5   5 : 1   1 |
  +---+   +---+---+           +---+---+    +---+...+---+---+...........+---+---+
      | 1 |       | 1   1   1 |                | 3 |       | 3   3   3 |
      +---+       +           +                +---+       +           +
                  | 1   1   1 |                            | 3   3   3 |
                  +---+.......+---+---+                    +---+       +---+---+
                      | 2   2 : 4   4 |                        | 3   3 : 1   1 |
                      +.......+---+---+                        +.......+---+---+
                      | 6   6 |                                | 2   2 |
                  +---+       +                            +---+       +
                  | 6   6   6 |                            | 2   2   2 |
                  +---+   +---+                            +---+   +---+
                      | 6 |                                    | 2 |
                      +---+                                    +---+

  Cutout 2
  1x3x6                                    3x3x3
          +---+---+                                +---+---+
          | 1   1 |                                | 1   1 |
      +---+       +                            +---+       +
      | 1   1   1 |                            | 1   1   1 |
  +---+...........+---+                    +---+...........+---+
  | 3 : 2   2   2   2 |                    | 2 : 4   4   4 : 5 |
  +---+...............+                    +---+           .   +
      | 6   6   6   6 |                        | 4   4   4 : 5 |
  +---+           +---+                    +---+           +---+
  | 3 : 6   6   6 |                        | 2 : 4   4   4 |
  +---+           +---+                    +---+...........+---+
      | 6   6   6   6 |                        | 6   6   6 : 5 |
      +...............+---+---+                +           .   +---+---+
      | 5   5   5   5   5   5 |                | 6   6   6 : 5   5   5 |
  +---+.......................+---+---+    +---+           .           +---+---+
  | 3 : 1   1   1   1   1   1 : 4 : 6 |    | 2 : 6   6   6 : 5   5   5 : 1   1 |
  +---+   +---+---+           +---+---+    +---+...+---+---+...........+---+---+
      | 1 |       | 1   1   1 |                | 3 |       | 3   3   3 |
      +---+       +           +                +---+       +           +
                  | 1   1   1 |                            | 3   3   3 |
                  +---+.......+---+                        +---+       +---+
                      | 2   2 : 4 |                            | 3   3 : 1 |
                      +.......+---+                            +.......+---+
                      | 6   6 |                                | 2   2 |
                  +---+       +---+                        +---+       +---+
                  | 6   6   6 : 4 |                        | 2   2   2 : 1 |
                  +---+   +---+---+                        +---+   +---+---+
                      | 6 |                                    | 2 |
                      +---+                                    +---+

  Cutout 3, with 1 slit
  1x3x6                                            3x3x3
          +---+---+                                        +---+---+
          | 1   1 |                                        | 1   1 |
      +---+       +                                    +---+       +
      | 1   1   1 |                                    | 1   1   1 |
  +---+...........+---+                            +---+...........+---+
  | 3 : 2   2   2   2 |                            | 2 : 4   4   4 : 5 |
  +---+...............+                            +---+           .   +
      | 6   6   6   6 |                                | 4   4   4 : 5 |
  +---+           +---+                            +---+           +---+
  | 3 : 6   6   6 |                                | 2 : 4   4   4 |
  +---+           +---+                            +---+...........+---+
      | 6   6   6   6 |                                | 6   6   6 : 5 |
      +...............+---+---+                        +           .   +---+---+
      | 5   5   5   5   5   5 |                        | 6   6   6 : 5   5   5 |
  +---+...................+---+                    +---+           .       +---+
  | 3 : 1   1   1   1   1 |                        | 2 : 6   6   6 : 5   5 |
  +---+   +---+---+       +                        +---+...+---+---+.......+
      | 1 |       | 1   1 |                            | 3 |       | 3   3 |
      +---+       +       +                            +---+       +       +
                  | 1   1 |                                        | 3   3 |
                  +---+...+---+---+---+---+---+                    +---+   +---+---+---+---+---+
                      | 2 # 6 : 2 : 1   1   1 |                        | 3 # 2 : 3   3   3 : 5 |
                      +...+---+...+---+---+...+                        +...+---+...+---+---+...+
                      | 6 |   | 4 |       | 4 |                        | 2 |   | 1 |       | 1 |
                  +---+   +---+   +       +...+                    +---+   +---+   +       +   +
                  | 6   6   6 : 4 |       | 6 |                    | 2   2   2 : 1 |       | 1 |
                  +---+   +---+---+       +---+                    +---+   +---+---+       +---+
                      | 6 |                                            | 2 |
                      +---+                                            +---+
  """
