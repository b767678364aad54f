// Finds the least material with which a bracket is sound, and keeps within the design's max_sag.
import ./bracket { Bracket, optimized_shape, printed_drop }
import ./design { Design, Percent, Refusal }
import ./layout { Layout }
import ./sag { Sag, sag_under }
import ./solver { NoConvergence }
import ./stiffness { Count }
import ./struts { thin_spots }

pub fn choose_bracket(design: Design, elements: Count, rounds: Int) -> Bracket {
  max_sag = design.max_sag else return Bracket(design, elements, rounds)

  // More material doesn't always do better, so no candidate can be skipped.
  for percent in candidates(design.keep_percent) {
    if serving_bracket(keeping(design, percent), max_sag, elements, rounds) is some(bracket) {
      return Bracket { ..bracket, verdict: :lightest }
    }
  }

  Bracket {
    ..Bracket(keeping(design, design.keep_percent), elements, rounds),
    verdict: :none_serves,
  }
}

fn candidates(ceiling: Percent) -> List<Percent> {
  var percents = List<Percent>()
  for whole in 1..100 {
    if F64(whole) < ceiling { percents.push(F64(whole)) }
  }

  percents + [ceiling]
}

fn keeping(design: Design, percent: Percent) -> Design {
  Design { ..design, keep_percent: percent, max_sag: none }
}

// Returns the design's bracket if it serves. A flimsy one's sags can take seconds each, so this
// stops at the first fault.
fn serving_bracket(design: Design, max_sag: F64, elements: Count, rounds: Int) -> Bracket? {
  {
    layout = Layout(design, elements)
    shape = optimized_shape(layout, rounds)
    if shape.pieces().size != 1 { return none }
    if not thin_spots(shape, design.min_strut, design.screw_centers()).is_empty() { return none }

    var sags = List<Sag>()
    for loading in design.loadings() {
      sag = sag_under(loading, layout, shape)
      if not is_within(sag, max_sag) { return none }
      sags.push(sag)
    }

    some(Bracket { design, grid: layout.mesh.grid, shape, thin_spots: [], sags })
  } catch e {
    match e {
      Refusal(_) | NoConvergence(_) => none
    }
  }
}

fn is_within(sag: Sag, max_sag: F64) -> Bool {
  not sag.is_rough
    and as_printed(sag.drop) <= max_sag
    and sag.rods.all(rod => not rod.is_rough and as_printed(rod.drop) <= max_sag)
}

fn as_printed(drop: F64) -> F64 { printed_drop(drop).to_float() else panic("a drop is finite") }
