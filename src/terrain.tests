import random
import ./box { Cuboid }
import ./samples { SmallSide }

test "counting the runs around a cell agrees with flooding the bare cells" (
  a: SmallSide,
  b: SmallSide,
  c: SmallSide,
  seed: u64,
) {
  surface = Surface.new(Cuboid.of(a, b, c))
  terrain = Terrain<2>.new(surface)
  var rng = random.new(seed), bare = Mask<2>.below(surface.area()), patch_count = 1
  var reachable: List<Int> = [rng.below(surface.area())]
  bare = bare.minus(reachable[0])
  reachable = surface.rolls[4 * reachable[0]].map(stance => cell_of(stance))
  while not reachable.is_empty() {
    cell = reachable.swap_remove(rng.below(reachable.size))
    if not bare.has(cell) { continue }
    bare = bare.minus(cell)
    for stance in surface.rolls[4 * cell] { reachable.push(cell_of(stance)) }
    patch_count += terrain.count_pieces(cell, bare) - 1

    var rest = bare, flooded = 0
    while not rest.is_empty() {
      var visited = Mask<2>.empty()
      piece = terrain.last_piece(rest, seen => { visited = visited.plus(seen) })
      expect visited == piece
      rest = rest.without(piece)
      flooded += 1
    }

    expect patch_count == flooded
  }
}
