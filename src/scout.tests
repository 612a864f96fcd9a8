import ./grower { Grower }
import ./growing { run_to_end, tables_of }

test "a seed is one piece that covers nothing twice, and a grower can finish it" {
  (one, other) =
    each(("1x1x1", "1x1x1"), ("1x1x5", "1x2x3"), ("1x2x7", "1x3x5"), ("2x2x7", "2x4x4"))
  tables = tables_of<2>(one, other)
  var scout = Scout<2>.new(tables.area, 0), seed_count = 0
  for _ in 0..60 {
    seed = scout.find_seed(tables.thin, tables.thick) else continue
    seed_count += 1
    for box in 0..2 {
      expect Set.of(seed.map(square => square.cell(box))).size == seed.size
    }

    for i in 1..seed.size {
      expect seed[..i].any(
        square => [0, 1, 2, 3].any(way => tables.next_to(square, way).is_same(seed[i]))
      )
    }

    coverings = run_to_end(Grower<2, 4>.from_seed(tables, seed), tables)
    expect not coverings.is_empty()
    for covering in coverings {
      expect seed.all(square => covering.any(found => found.is_same(square)))
    }
  }

  expect seed_count > 0
}
