// A finished result: one cutout, with a set of folds for each of two boxes.
import ./assembly { makes_box }
import ./box { Cuboid }
import ./cutout { Cutout }
import ./folding { Folding }
import ./meaning { folds_into }
import ./surface { Surface }

pub data Plan { box: Cuboid, folding: Folding }

pub type Net {
  pub readonly cutout: read Cutout,
  pub readonly first: Plan,
  pub readonly second: Plan,
}
  claim folds_into(@cutout.spots, @first.folding.faces, @first.box)
  claim folds_into(@cutout.spots, @second.folding.faces, @second.box)

// Adds the folds to a cutout that's known to fold into both boxes.
pub fn Net.of(cutout: Cutout, first: Surface, second: Surface) -> Net {
  claim result.cutout == cutout
  claim result.first.box == first.box and result.second.box == second.box

  Net { cutout, first: plan(cutout, first), second: plan(cutout, second) }
}

fn plan(cutout: Cutout, surface: Surface) -> Plan {
  claim folds_into(cutout.spots, result.folding.faces, result.box) and result.box == surface.box

  folding = Folding.find(cutout, surface) else panic("a cutout that was found doesn't fold")
  if not makes_box(cutout, folding, surface.box) { panic("a set of folds doesn't make its box") }
  Plan { box: surface.box, folding }
}

// Says whether the cutout would still fold into both boxes, in any way at all, with one of its
// slits left uncut.
pub fn has_needless_slit(cutout: Cutout, first: Surface, second: Surface) -> Bool {
  cutout.with_a_slit_uncut().any(uncut => {
    Folding.find(uncut, first) is not none and Folding.find(uncut, second) is not none
  })
}
