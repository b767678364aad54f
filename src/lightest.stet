// Finds the least material with which a bracket is sound, and keeps within the design's max_sag.
import ./bracket { Bracket, optimized_shape, printed_drop }
import ./design { Design, Percent, Refusal }
import ./kerf { Cuts }
import ./layout { Layout }
import ./sag { Sag, estimate_sags, sag_under }
import ./solver { NoConvergence }
import ./stiffness { Count }
import ./struts { thin_spots }

spec fn serves(bracket: Bracket, max_sag: F64) -> Bool {
  bracket.shape.pieces().size == 1
    and bracket.thin_spots.is_empty()
    and every sag in bracket.sags { meets(sag, max_sag) }
}

// Whether each of one loading's figures is printed as at most `max_sag`, and with no doubt.
spec fn meets(sag: Sag, max_sag: F64) -> Bool {
  opaque
  not sag.is_rough
    and as_printed(sag.drop) <= max_sag
    and every rod in sag.rods { not rod.is_rough and as_printed(rod.drop) <= max_sag }
}

pub fn choose_bracket(design: Design, elements: Count, rounds: Int) -> Bracket {
  claim if succeeds { (result.verdict is none) == (design.max_sag is none) }

  // Rule 9.
  claim if succeeds and design.max_sag is some(limit) {
    serves(result, limit) == (result.verdict == :lightest)
  }

  // The bracket that's called the lightest is one that the maker's cutter can cut.
  claim if succeeds and result.verdict == :lightest { Cuts(result.design, result.shape) returns _ }

  // Rule 10. If the maker is warned that none serves, that's so of every candidate.
  claim if succeeds and design.max_sag is some(limit) {
    every percent in candidates(design.keep_percent) {
      if percent < result.design.keep_percent or result.verdict == :none_serves {
        if Bracket(keeping(design, percent), elements, rounds) returns other {
          not serves(other, limit)
        }
      }
    }
  }

  // Nor is the maker refused while some candidate serves.
  claim if fails and design.max_sag is some(limit) {
    every percent in candidates(design.keep_percent) {
      if Bracket(keeping(design, percent), elements, rounds) returns other {
        not serves(other, limit)
      }
    }
  }

  // It's the very bracket that the maker would get with its keep_percent, and no max_sag.
  claim if succeeds and design.max_sag is not none {
    if Bracket(keeping(design, result.design.keep_percent), elements, rounds) returns plain {
      identical(result, Bracket { ..plain, verdict: result.verdict })
    }
  }

  claim if succeeds { result.design.keep_percent <= design.keep_percent }

  max_sag = design.max_sag else return Bracket(design, elements, rounds)

  // More material doesn't always do better, so no candidate can be skipped.
  percents = candidates(design.keep_percent)
  for i, percent in percents {
    invariant every earlier in percents[..i] {
      if Bracket(keeping(design, earlier), elements, rounds) returns other {
        not serves(other, max_sag)
      }
    }

    if serving_bracket(keeping(design, percent), max_sag, elements, rounds) is some(bracket) {
      return Bracket { ..bracket, verdict: :lightest }
    }
  }

  Bracket {
    ..Bracket(keeping(design, design.keep_percent), elements, rounds),
    verdict: :none_serves,
  }
}

fn candidates(ceiling: Percent) -> List<Percent> {
  claim result.last() == ceiling
  claim every whole in 1..100 {
    if F64(whole) < ceiling { result.has(F64(whole)) }
  }

  claim every percent in result { percent <= ceiling }
  claim every i in 0..result.size {
    every j in 0..i { result[j] <= result[i] }
  }

  var percents = List<Percent>()
  for whole in 1..100 {
    if F64(whole) < ceiling { percents.push(F64(whole)) }
  }

  percents + [ceiling]
}

fn keeping(design: Design, percent: Percent) -> Design {
  Design { ..design, keep_percent: percent, max_sag: none }
}

// Returns the design's bracket if it serves and can be cut. A flimsy one's sags can take seconds
// each, so this stops at the first fault.
fn serving_bracket(design: Design, max_sag: F64, elements: Count, rounds: Int) -> Bracket? {
  claim if result is none and Bracket(design, elements, rounds) returns plain {
    not serves(plain, max_sag)
  }

  claim if result is some(found) { identical(found.design, design) and serves(found, max_sag) }
  claim if result is some(found) and Bracket(design, elements, rounds) returns plain {
    identical(found, plain)
  }

  {
    layout = Layout(design, elements)
    shape = optimized_shape(layout, rounds)
    if shape.pieces().size != 1 { return none }
    if not thin_spots(shape, design.min_strut, design.screw_centers()).is_empty() { return none }

    prove if Bracket(design, elements, rounds) returns plain {
      identical(plain.sags, estimate_sags(layout, shape))
    }

    prove if Bracket(design, elements, rounds) returns plain {
      plain.sags.size == design.loadings().size
    }

    var sags = List<Sag>()
    for i, loading in design.loadings() {
      invariant sags.size == i
      invariant if Bracket(design, elements, rounds) returns plain {
        every j in 0..i { identical(sags[j], plain.sags[j]) }
      }

      prove if Bracket(design, elements, rounds) returns plain {
        identical(plain.sags[i], sag_under(loading, layout, shape))
      }

      sag = sag_under(loading, layout, shape)
      if not is_within(sag, max_sag) { return none }
      sags.push(sag)
    }

    cuts = Cuts(design, shape)
    some(Bracket { design, grid: layout.mesh.grid, shape, thin_spots: [], sags, cuts })
  } catch e {
    match e {
      Refusal(_) | NoConvergence(_) => none
    }
  }
}

fn is_within(sag: Sag, max_sag: F64) -> Bool {
  claim result == meets(sag, max_sag)

  not sag.is_rough
    and as_printed(sag.drop) <= max_sag
    and sag.rods.all(rod => not rod.is_rough and as_printed(rod.drop) <= max_sag)
}

fn as_printed(drop: F64) -> F64 { printed_drop(drop).to_float() else panic("a drop is finite") }
