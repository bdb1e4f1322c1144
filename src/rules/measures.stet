// Turns spoons, cups and pieces into weights. All food is counted in whole milligrams.
import json { Json }
import sql { Row }

pub const tonne = 1_000_000_000
pub type Milligrams = Int where 0 <= it <= tonne

// What people read and write. Its smallest step is a milligram.
pub type Grams = Decimal(3)
pub type Weight = Grams where 0 < it <= 100_000

pub type Thousandths = Decimal(3)
pub type Quantity = Thousandths where 0 < it <= 1_000_000

pub type Unit = g | kg | ml | l | tsp | tbsp | cup | piece
pub Unit is Json

// What a food weighs. Without a weight, it can't be measured that way.
pub data Measures { grams_per_cup: Weight? = none, grams_per_piece: Weight? = none }
pub Measures is Row

pub type Unmeasurable = no_cup_weight | no_piece_weight | under_a_milligram | over_a_tonne

const ml_per_cup = 240

// This rounds down, so a cup that was bought always has 48 teaspoons in it.
pub fn weigh(quantity: Quantity, unit: Unit, food: Measures) -> Milligrams {
  thousandths = quantity.units
  milligrams = match unit {
    :g => thousandths
    :kg => thousandths * 1000
    :ml => by_volume(thousandths, food)
    :l => by_volume(thousandths * 1000, food)
    :tsp => by_volume(thousandths * 5, food)
    :tbsp => by_volume(thousandths * 15, food)
    :cup => by_volume(thousandths * ml_per_cup, food)
    :piece => {
      piece = food.grams_per_piece else fail Unmeasurable.no_piece_weight
      thousandths * piece.units / 1000
    }
  }

  if milligrams == 0 { fail Unmeasurable.under_a_milligram }
  Milligrams.of(milligrams) else fail Unmeasurable.over_a_tonne
}

fn by_volume(microliters: Int, food: Measures) -> Int {
  cup = food.grams_per_cup else fail Unmeasurable.no_cup_weight

  // The product can overflow an Int, but the quotient can't.
  Int(i128(microliters) * cup.units / (ml_per_cup * 1000))
}
