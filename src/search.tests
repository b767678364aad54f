// It's flat at both ends, and may fit everywhere or nowhere.
fn sample_excess(x: F64, root: i8, reach: u8, is_curved: Bool) -> F64 {
  distance = (F64(root) / 2.5 - x).clamp(-F64(reach) / 7.0, F64(reach) / 5.0)
  if is_curved { distance.exp() - 1.0 } else { distance }
}

test "following the slope ends where bisection does" (
  root: i8,
  guess: i8,
  reach: u8,
  is_curved: Bool,
) {
  var tries = 0
  found = least_without_excess(-40.0, 40.0, 22, F64(guess), (a, b) => {
    tries += 1
    (sample_excess(a, root, reach, is_curved), sample_excess(b, root, reach, is_curved))
  })

  expect found
    == least_fitting(-40.0, 40.0, 22, x => sample_excess(x, root, reach, is_curved) <= 0.0)
  expect tries <= trusted_steps + 2 * 22
}
