// Helpers for the tests of the growers, the sprinters, the scouts and the crew.
import ./grower { Grower }
import ./samples { surface_of }
import ./square { Shape }
import ./tables { Tables }

pub type FewSteps = Int where 1 <= it <= 50

pub fn tables_of<c>(thin: Str, thick: Str) -> Tables<c> {
  Tables<c>.new(surface_of(thin), surface_of(thick))
}

// Two orders of growing a shape give equal lists.
pub fn in_order(shape: Shape) -> Shape {
  shape.map(square => square.upright()).sorted_by(square => square.thin)
}

// Runs a grower to its end, and returns its coverings just as they were found.
pub fn run_to_end<c, o>(take grower: Grower<c, o>, tables: Tables<c>) -> List<Shape> {
  while not grower.is_done() { grower.run(tables, 1000) }
  grower.take_found()
}

// Returns the different coverings that a grower finds.
pub fn finish<c, o>(take grower: Grower<c, o>, tables: Tables<c>) -> Set<Shape> {
  Set.of(run_to_end(grower, tables).map(in_order))
}
