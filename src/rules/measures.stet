// Turns spoons, cups and pieces into weights. All food is counted in whole specks.
import json { Json }
import sql { Row }

const ml_per_cup = 240

// A milligram has a speck for each microliter in a cup, which makes every amount that can be logged
// a whole number of specks. The database's weights are in specks too.
pub const milligram = 1000 * ml_per_cup
pub const tonne = 1_000_000_000 * milligram
pub type Specks = Int where 0 <= it <= tonne

// The specks in many packages, which can be too many for an Int.
pub type TotalSpecks = i128 where 0 <= it

// What people read and write. Its smallest step is a milligram.
pub type Grams = Decimal(3)
pub type Weight = Grams where 0 < it <= 100_000

pub type Thousandths = Decimal(3)
pub type Quantity = Thousandths where 0 < it <= 1_000_000

pub type Unit = g | kg | ml | l | tsp | tbsp | cup | piece
pub Unit is Json

// What a food weighs. Without a weight, it can't be measured that way.
pub data Measures { grams_per_cup: Weight? = none, grams_per_piece: Weight? = none }
pub Measures is Row

pub type Unmeasurable = no_cup_weight | no_piece_weight | under_a_milligram | over_a_tonne

// This rounds nothing, so amounts that add up have weights that add up.
pub fn weigh(quantity: Quantity, unit: Unit, food: Measures) -> Specks {
  spec exact = quantity.units * specks_per(unit, food)  // in thousandths of a speck
  claim if succeeds { result * 1000 == exact }
  claim succeeds == (1000 * milligram <= exact <= 1000 * tonne)

  specks = i128(quantity.units) * weigh_thousandth(unit, food)
  if specks < milligram { fail Unmeasurable.under_a_milligram }
  Specks.of(specks) else fail Unmeasurable.over_a_tonne
}

// This is 0 if the food can't be measured that way.
spec fn specks_per(unit: Unit, food: Measures) -> Int {
  cup = (food.grams_per_cup?.units else 0) * milligram
  match unit {
    :g => 1000 * milligram
    :kg => 1_000_000 * milligram
    :ml => cup / 240
    :l => cup * 1000 / 240
    :tsp => cup / 48
    :tbsp => cup / 16
    :cup => cup
    :piece => (food.grams_per_piece?.units else 0) * milligram
  }
}

fn weigh_thousandth(unit: Unit, food: Measures) -> Int {
  match unit {
    :g => milligram
    :kg => 1000 * milligram
    :ml => weigh_microliter(food)
    :l => 1000 * weigh_microliter(food)
    :tsp => 5 * weigh_microliter(food)
    :tbsp => 15 * weigh_microliter(food)
    :cup => ml_per_cup * weigh_microliter(food)
    :piece => {
      piece = food.grams_per_piece else fail Unmeasurable.no_piece_weight
      piece.units * (milligram / 1000)
    }
  }
}

// A microliter weighs as many specks as a cup does milligrams.
fn weigh_microliter(food: Measures) -> Int {
  cup = food.grams_per_cup else fail Unmeasurable.no_cup_weight
  cup.units
}

// People see a weight rounded down, but never to nothing.
pub fn shown_milligrams(weight: TotalSpecks) -> i128 {
  if 0 < weight < milligram { 1 } else { weight / milligram }
}

// This is for replies. Whether a package is finished, or anything else, goes by its specks.
pub fn shown_grams(weight: TotalSpecks) -> Grams { Grams.units(Int(shown_milligrams(weight))) }
