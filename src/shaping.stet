// The loads that a bracket is shaped for. A part that carries next to nothing wouldn't be joined
// on, so weight is added to it. Only the optimizer sees that weight, and no figure or drawing does.
import ./design { Loading }
import ./layout { Layout }
import ./solver { Load }

// One set for each of the design's loadings. The sets keep their weights' proportions, so their
// energies add up as weight times drop does.
pub fn load_sets(layout: Layout) -> List<List<Load>> {
  // They're in the order of their names, so that the file's order can't even change the rounding.
  given = layout.design.loadings().sorted_by(loading => loading.name else "")
  loadings = given.map(loading => for_shaping(loading))
  unit = loadings.sum(loading => loading.total_kg() * loading.total_kg()).sqrt()
  loadings.map(loading => {
    share = loading.total_kg() / unit
    layout.loads(loading).map(load => Load { ..load, y: load.y * share })
  })
}

// The shelf carries at least a tenth of the rod loads. Each rod carries at least a tenth of the
// shelf loads, and a tenth of the heaviest rod. Both go by the loads that were given.
fn for_shaping(given: Loading) -> Loading {
  heaviest_rod = given.rod_kg.max() else return given
  on_shelf = given.shelf_kg()
  Loading {
    ..given,
    shortfall_kg: raised_to_a_tenth(on_shelf, given.rod_kg.sum()) - on_shelf,
    rod_kg: given.rod_kg.map(kg => raised_to_a_tenth(kg, max(on_shelf, heaviest_rod))),
  }
}

// Loads that add up to just a tenth may seem to fall short by a rounding error, and are left alone.
fn raised_to_a_tenth(kg: F64, whole_kg: F64) -> F64 {
  tenth = whole_kg / 10.0
  if tenth - kg > 1e-12 * tenth { tenth } else { kg }
}
