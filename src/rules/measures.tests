const rice = Measures { grams_per_cup: 185 }
const egg = Measures { grams_per_piece: 50 }

expect weigh(2.5, :g, rice) == 2500 * milligram and weigh(2.5, :kg, egg) == 2_500_000 * milligram
expect weigh(2, :cup, rice) == 370_000 * milligram and weigh(16, :tbsp, rice) == 185_000 * milligram
expect shown_milligrams(weigh(1, :tsp, rice)) == 3854
expect weigh(240, :ml, rice) == 185_000 * milligram and weigh(1.2, :l, rice) == 925_000 * milligram
expect weigh(1.5, :piece, egg) == 75_000 * milligram

test shown_grams {
  0                    => 0
  1                    => 0.001
  2 * milligram - 1    => 0.001
  2 * milligram        => 0.002
  50_000 * i128(tonne) => 50_000_000_000
}

expect weigh(1, :cup, egg) fails :no_cup_weight
expect weigh(1, :piece, rice) fails :no_piece_weight
expect weigh(0.001, :ml, rice) fails :under_a_milligram
expect weigh(1_000_000, :l, Measures { grams_per_cup: 100_000 }) fails :over_a_tonne

test "a cup can always be eaten by the spoonful" (grams_per_cup: Weight) {
  food = Measures { grams_per_cup }
  spoon = weigh(1, :tsp, food) catch :under_a_milligram { return }
  expect weigh(1, :cup, food) == 48 * spoon
}
