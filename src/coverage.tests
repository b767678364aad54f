import ./fixtures { polygon }
import ./plates { opening }
import ./textbook { are_near }

test "coverage is each cell's share inside the outlines" {
  triangle = polygon([(0.0, 0.0), (6.0, 0.0), (0.0, 6.0)])
  expect are_near(
    coverage(Mesh(6.0, 6.0, 9), [triangle, opening(0.5, 0.5, 1.0, 1.0)]),
    [0.75, 1.0, 0.5, 1.0, 0.5, 0.0, 0.5, 0.0, 0.0],
    1e-12,
  )
}
