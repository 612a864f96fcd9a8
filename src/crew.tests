import ./growing { run_to_end, tables_of }

fn tally(coverings: [Shape]) -> Map<Shape, Int> {
  var counts = Map<Shape, Int>()
  for covering in coverings { counts.increment(covering) }
  counts
}

// Boxes this small would go to sprinters, so the crew is handed its grower.
test "a crew that shares out one grower's work finds what it would alone, as many times" {
  tables = tables_of<1>("1x1x7", "1x3x3")
  start_count = tables.starts.stances.size
  var most_workers = 0
  for start in 0..start_count {
    alone = Grower<1, 2>.new(tables, start)
    var found = List<Shape>()
    var crew = Crew<1, 2> { track: none, next_start: start_count, workers: [:grower(alone)] }
    while not crew.has_finished(tables) {
      crew.fill_vacancies(tables)
      most_workers = max(most_workers, crew.workers.size)
      found.append(crew.run_round(tables))
    }

    expect tally(found) == tally(run_to_end(alone, tables))
  }

  expect most_workers > 10
}
