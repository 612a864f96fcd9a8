// Guesses how many strips lead to a bare cell. Any such cell would do as the next target, so a bad
// guess only costs time, but the one with the least ease makes the search several times shorter.
//
// The weights were fitted to whole searches of four pairs, of 34 to 42 squares.
import ./mask { Mask }

pub inline fn of_patch(cell_count: Int, live_offers: Int) -> Int {
  28 * u64(cell_count).bit_width() + 16 * u64(max(live_offers - 1, 0)).bit_width()
}

// What's around a cell on its box. The outskirts are the cells that are two steps away.
pub data Place<n> { neighbors: Mask<n>, outskirts: Mask<n>, corner_count: Int }

// `offered` has the cells with a live offer, and `near` those beside the newest square.
pub inline fn of_cell<n>(
  place: Place<n>,
  live_offers: Int,
  patch: Mask<n>,
  offered: Mask<n>,
  near: Mask<n>,
) -> Int {
  bare_neighbors = place.neighbors.common(patch).count()
  26 * bare_neighbors
    + 59 * Int(bare_neighbors == 4)
    + 10 * place.outskirts.common(patch).count()
    + 19 * place.corner_count
    + 89 * Int(live_offers > 0)
    + 46 * live_offers
    + 14 * Int(place.neighbors.common(offered).is_empty())
    - 5 * place.outskirts.common(offered).count()
    - 11 * Int(place.neighbors.common(near).is_empty())
}
