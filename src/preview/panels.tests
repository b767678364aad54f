import ../design { Mass }

fn on_shelf(kg: Mass) -> Loading {
  Loading { shelf_loads: [ShelfLoad { kg, from: 0.0, to: 10.0 }], rod_kg: [] }
}

test "a panel's shelf loads are to the gram, from the lightest to the heaviest" {
  (given, shown) = each((0.001, 0.001), (0.0014, 0.001), (24.0006, 24.001), (999_999.9999, 1e6))
  expect to_the_gram(on_shelf(given)) == on_shelf(shown)
}
