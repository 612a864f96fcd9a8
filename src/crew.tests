import ./box { Cuboid }
import ./surface { Surface }

fn tally(coverings: [Shape]) -> Map<Shape, Int> {
  var counts = Map<Shape, Int>()
  for covering in coverings { counts.increment(covering) }
  counts
}

// Boxes this small would go to sprinters, so the crew is handed its grower.
test "a crew that shares out one grower's work finds what it would alone, as many times" {
  tables = Tables<1>.new(Surface.new(Cuboid.of(1, 1, 7)), Surface.new(Cuboid.of(1, 3, 3)))
  start_count = tables.starts.stances.size
  var most_workers = 0
  for start in 0..start_count {
    var alone = Grower<1, 2>.new(tables, start), found = List<Shape>()
    var crew = Crew<1, 2> { track: none, next_start: start_count, workers: [:grower(alone)] }
    while not crew.has_finished(tables) {
      crew.fill_vacancies(tables)
      most_workers = max(most_workers, crew.workers.size)
      found.append(crew.run_round(tables))
    }

    while not alone.is_done() { alone.run(tables, 1000) }
    expect tally(found) == tally(alone.take_found())
  }

  expect most_workers > 10
}
