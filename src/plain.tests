// The search done the slow and obvious way: add every square that fits to every shape, one size at
// a time. It has no masks, no patches and no symmetries, and abandons nothing early.
import random { Rng }
import ./cutout { Cutout }
import ./plain_cutout { Picture, Point, cutout_of }
import ./square { Square }
import ./surface { Stance, Surface, cell_of }

pub data Placed { x: Int, y: Int, thin: Stance, thick: Stance }

// A shape's squares are sorted, so that two orders of growing it are equal.
pub type Shape = List<Placed>

pub data Boxes { thin: Surface, thick: Surface }

fn Boxes.neighbor(self, square: Placed, direction: Int) -> Placed {
  Placed {
    x: square.x + [2, 0, -2, 0][direction],
    y: square.y + [0, 2, 0, -2][direction],
    thin: @thin.rolls[square.thin][direction],
    thick: @thick.rolls[square.thick][direction],
  }
}

fn fits(shape: [Placed], new: Placed) -> Bool {
  shape.all(
    square => (square.x, square.y) != (new.x, new.y)
      and cell_of(square.thin) != cell_of(new.thin)
      and cell_of(square.thick) != cell_of(new.thick)
  )
}

// Returns every cutout that can be grown from a shape.
pub fn Boxes.complete(self, seed: Shape) -> Set<Cutout> {
  var shapes = Set.of([seed])
  for _ in seed.size..@thin.area() {
    var larger = Set<Shape>()
    for shape in shapes {
      for square in shape {
        for direction in 0..4 {
          new = @neighbor(square, direction)
          if fits(shape, new) {
            larger.add((shape + [new]).sorted_by(each_one => each_one.thin))
          }
        }
      }
    }

    shapes = larger
  }

  Set.of(shapes.map(shape => @cutout(shape)))
}

fn Boxes.cutout(self, shape: Shape) -> Cutout {
  var points = List<Point>()
  for square in shape {
    points.push(Point { x: square.x, y: square.y })
    for direction in 0..4 {
      next = @neighbor(square, direction)
      if shape.has(next) {
        points.push(Point { x: (square.x + next.x) / 2, y: (square.y + next.y) / 2 })
      }
    }
  }

  cutout_of(points)
}

// Returns every cutout there is. One of its squares has to cover the thin box's cell 0.
pub fn Boxes.all_cutouts(self) -> Set<Cutout> {
  var cutouts = Set<Cutout>()
  for stance in 0..@thick.rolls.size {
    cutouts.add_all(@complete([Placed { x: 0, y: 0, thin: 0, thick: u16(stance) }]))
  }

  cutouts
}

// Returns a way to lay a picture on both boxes, with its squares in an order that grows from
// `from`.
pub fn Boxes.lay(self, picture: Picture, from: Point) -> Shape? {
  for thin in 0..@thin.rolls.size {
    for thick in 0..@thick.rolls.size {
      root = Placed { x: from.x, y: from.y, thin: u16(thin), thick: u16(thick) }
      var shape: Shape = [root], at = 0
      while at < shape.size {
        for direction in 0..4 {
          new = @neighbor(shape[at], direction)
          joint = Point { x: (shape[at].x + new.x) / 2, y: (shape[at].y + new.y) / 2 }
          if picture.has(joint) and fits(shape, new) { shape.push(new) }
        }

        at += 1
      }

      if shape.size == @thin.area() { return shape }
    }
  }

  none
}

// Returns every covering that has a seed's squares, each as its upright squares in order of cell.
// There's no page here, so two squares may lie on each other.
pub fn Boxes.coverings(self, seed: [Square]) -> Set<List<Square>> {
  var found = Set<List<Square>>()
  shape = seed.map(square => square.upright())
  spares = @reach_from(shape, square => is_free(seed, square))[seed.size..]
  @add_coverings(shape, spares, edit found)
  found
}

// Tries each spare square that would cover one bare cell, as long as all could still be joined.
fn Boxes.add_coverings(self, shape: [Square], spares: [Square], edit found: Set<List<Square>>) {
  usable = Set.of(shape + spares)
  joined = Set.of(@reach_from(shape[..1], square => usable.has(square)))
  by_cell = spares.filter(square => joined.has(square)).group_by(square => square.cell(0)).values()
  if shape.size + by_cell.size < @thin.area() or not joined.has_all(Set.of(shape)) { return }
  choices = by_cell.min_by(squares => squares.size) else {
    found.add(shape.sorted_by(square => square.thin))
    return
  }

  for new in choices {
    @add_coverings(shape + [new], spares.filter(other => is_free([new], other)), edit found)
  }
}

// Lists some squares, and then all the allowed ones that a chain of joints leads to.
fn Boxes.reach_from(self, squares: [Square], is_allowed: fn(Square) -> Bool) -> List<Square> {
  var reached = copy squares, seen = Set.of(squares), at = 0
  while at < reached.size {
    for next in @squares_beside(reached[at]) {
      if seen.add(next) and is_allowed(next) { reached.push(next) }
    }

    at += 1
  }

  reached
}

fn Boxes.squares_beside(self, square: Square) -> List<Square> {
  [0, 1, 2, 3].map(direction => square.next(direction, @thin, @thick).upright())
}

fn is_free(shape: [Square], new: Square) -> Bool {
  shape.all(square => square.cell(0) != new.cell(0) and square.cell(1) != new.cell(1))
}

// Takes squares off a shape at random, keeping each of the rest after one that it's joined to.
pub fn Boxes.worn_down(self, shape: [Square], count: Int, edit rng: Rng) -> List<Square> {
  var unused = Set.of(shape.map(square => square.upright())), kept = List<Square>()
  var offers: List<Square> = [shape[rng.below(shape.size)].upright()]
  while kept.size < shape.size - count {
    square = offers.swap_remove(rng.below(offers.size))
    if not unused.has(square) { continue }
    unused.swap_remove(square)
    kept.push(square)
    offers.append(@squares_beside(square))
  }

  kept
}
