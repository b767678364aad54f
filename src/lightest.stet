// Finds the least material with which a bracket is sound, and keeps within the design's max_sag.
import parallel
import ./bracket { Bracket, optimized_shape, printed_drop }
import ./design { Design, Percent, Refusal }
import ./kerf { Cuts }
import ./layout { Layout }
import ./sag { Sag, sag_under }
import ./solver { NoConvergence }
import ./stiffness { Count }
import ./struts { thin_spots }

spec fn serves(bracket: Bracket, max_sag: F64) -> Bool {
  is_sound(bracket) and every sag in bracket.sags { meets(sag, max_sag) }
}

spec fn is_sound(bracket: Bracket) -> Bool {
  bracket.shape.pieces().size == 1 and bracket.thin_spots.is_empty()
}

// Whether each of one loading's figures is printed as at most `max_sag`, and with no doubt.
spec fn meets(sag: Sag, max_sag: F64) -> Bool {
  opaque
  not sag.shelf.is_rough
    and as_printed(sag.shelf.drop) <= max_sag
    and every rod in sag.rods { not rod.is_rough and as_printed(rod.drop) <= max_sag }
}

pub fn choose_bracket(design: Design, elements: Count, rounds: Int) -> Bracket {
  claim if succeeds { (result.verdict is none) == (design.max_sag is none) }

  // Rule 7. The bracket is called the lightest if it serves, and only then.
  claim if succeeds and design.max_sag is some(limit) {
    serves(result, limit) == (result.verdict == :lightest)
  }

  // The bracket that's called the lightest is one that the maker's cutter can cut.
  claim if succeeds and result.verdict == :lightest { Cuts(result.design, result.shape) returns _ }

  // No smaller candidate serves. If the maker is warned that none does, that's so of them all.
  claim if succeeds and design.max_sag is some(limit) {
    every percent in candidates(design.keep_percent) {
      if percent < result.design.keep_percent or result.verdict == :none_serves {
        if Bracket(keeping(design, percent), elements, rounds) returns other {
          not serves(other, limit)
        }
      }
    }
  }

  // Nor is the maker refused while some candidate serves.
  claim if fails and design.max_sag is some(limit) {
    every percent in candidates(design.keep_percent) {
      if Bracket(keeping(design, percent), elements, rounds) returns other {
        not serves(other, limit)
      }
    }
  }

  // It's the very bracket that the maker would get with its keep_percent, and no max_sag.
  claim if succeeds and design.max_sag is not none {
    if Bracket(keeping(design, result.design.keep_percent), elements, rounds) returns plain {
      identical(result, Bracket { ..plain, verdict: result.verdict })
    }
  }

  claim if succeeds { result.design.keep_percent <= design.keep_percent }

  max_sag = design.max_sag else return Bracket(design, elements, rounds)

  // More material doesn't always do better, so no candidate can be skipped. But a case's figures
  // can take seconds, and the case that rules out one candidate usually rules out the next. So each
  // is first tried under that one alone, starting with the heaviest.
  percents = candidates(design.keep_percent)
  var tried = 0
  var suspect =
    design.loadings().find_max_by(loading => loading.total_kg()) else panic("there's a loading")
  while tried < percents.size {
    invariant 0 <= tried <= percents.size
    invariant every earlier in percents[..tried] {
      if Bracket(keeping(design, earlier), elements, rounds) returns other {
        not serves(other, max_sag)
      }
    }

    batch = percents[tried..].first_items(batch_size(elements))
    are_hopeful = parallel.map(
      batch,
      percent => may_serve(keeping(design, percent), suspect, max_sag, elements, rounds),
    )
    hopeful = are_hopeful.find(true) else {
      tried += batch.size
      continue
    }

    tried += hopeful + 1
    bracket = Bracket(keeping(design, batch[hopeful]), elements, rounds) catch _ { continue }
    suspect = worst_fault(bracket.sags, max_sag)
      else return Bracket { ..bracket, verdict: :lightest }
  }

  Bracket {
    ..Bracket(keeping(design, design.keep_percent), elements, rounds),
    verdict: :none_serves,
  }
}

fn candidates(ceiling: Percent) -> List<Percent> {
  claim result.last() == ceiling
  claim every whole in 1..100 {
    if F64(whole) < ceiling { result.has(F64(whole)) }
  }

  claim every percent in result { percent <= ceiling }
  claim every i in 0..result.size {
    every j in 0..i { result[j] <= result[i] }
  }

  var percents = List<Percent>()
  for whole in 1..100 {
    if F64(whole) < ceiling { percents.push(F64(whole)) }
  }

  percents + [ceiling]
}

fn keeping(design: Design, percent: Percent) -> Design {
  Design { ..design, keep_percent: percent, max_sag: none }
}

// How many candidates are tried side by side. A large grid keeps the cores busy by itself, and each
// candidate would need its own memory.
fn batch_size(elements: Count) -> Int {
  if elements < 100_000 { 4 } else { 1 }
}

// Whether the design's bracket is sound, meets `max_sag` under one of its loadings, and can be cut.
fn may_serve(design: Design, loading: Int, max_sag: F64, elements: Count, rounds: Int) -> Bool {
  claim if Bracket(design, elements, rounds) returns plain {
    result == (is_sound(plain) and meets(plain.sags[loading], max_sag))
  }

  {
    layout = Layout(design, elements)
    shape = optimized_shape(layout, rounds)
    if shape.pieces().size != 1 { return false }
    if not thin_spots(shape, design.min_strut, design.screw_centers()).is_empty() { return false }
    if not is_within(sag_under(design.loadings()[loading], layout, shape), max_sag) { return false }
    _ = Cuts(design, shape)
    true
  } catch e {
    match e {
      Refusal(_) | NoConvergence(_) => false
    }
  }
}

// Of the loadings that aren't within `max_sag`, returns the one that's likeliest to stay so.
fn worst_fault(sags: [Sag], max_sag: F64) -> Int? {
  claim (result is none) == every sag in sags { meets(sag, max_sag) }
  claim if result is some(i) { 0 <= i < sags.size }

  if sags.all(sag => is_within(sag, max_sag)) { return none }
  sags.find_max_by(sag => (not is_within(sag, max_sag), greatest_drop(sag)))
}

fn greatest_drop(sag: Sag) -> F64 {
  sag.drops().map(each => each.drop).max() else panic("the shelf has a drop")
}

fn is_within(sag: Sag, max_sag: F64) -> Bool {
  claim result == meets(sag, max_sag)

  sag.drops().all(each => not each.is_rough and as_printed(each.drop) <= max_sag)
}

fn as_printed(drop: F64) -> F64 { printed_drop(drop).to_float() else panic("a drop is finite") }
