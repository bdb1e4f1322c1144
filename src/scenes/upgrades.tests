// Today's server goes on from the rows that older builds stored.
import sql
import server/test_db
import ../main { with_server }
import ./helpers {
  Mate, carton_a, carton_b, eggs, errands_in, milk, packages_in, reissue, with_token,
}

with main

// How many migrations each had run, and the first one that it lacked.
table OlderBuild         | migrations: Size {
  before_specks          | 12  // the drop of package_adds_up
  before_forgiven_marks  | 17  // mark_forgiven
  before_serving_again   | 19  // spoils_after_its_meals
  before_long_lists      | 20  // number_errands
  before_sharing         | 21  // add_sharing
  before_days_of_sharing | 23  // private_food_stays_eaten
}

// Starts today's server on an older build's database. That has these rows, in a kitchen where Ann
// and Bo keep milk and eggs. All of their ids count from 1.
fn with_rows_from(build: OlderBuild, rows: Sql, scene: fn(Mate, Mate)) {
  kitchen: Sql = """
    insert into kitchen (name, time_zone) values ('Flat 4', 'UTC');
    insert into housemate (kitchen_id, name, name_key, moved_in, token_hash)
      values (1, 'Ann', 'ann', '2027-01-01', 'a'), (1, 'Bo', 'bo', '2027-01-01', 'b');
    insert into food (kitchen_id, name, name_key, grams_per_cup)
      values (1, 'milk', 'milk', 248), (1, 'eggs', 'eggs', null)
    """
  with_server(build.migrations, [kitchen, rows], () => {
    scene(let_in("Ann", id: 1), let_in("Bo", id: 2))
  })
}

fn let_in(name: Str, id: Int) -> Mate {
  Mate { id, home: "/kitchens/1", client: with_token(name, reissue(id).text_at("token")) }
}

test "packages that were logged in milligrams keep their weights, and finish exactly" {
  old_rows: Sql = """
    insert into meal (kitchen_id, eaten_on, logged_by, eater_ids)
      values (1, '2027-02-02', 2, array[2]);
    with bought as (insert into package (kitchen_id, food_id, buyer_id, owner_id, is_private, bought_on,
        milligrams, cents, milligrams_left, cents_left)
      values (1, 1, 1, 1, false, '2027-02-01', 1033333, 120, 0, 0),
        (1, 1, 1, 1, false, '2027-02-01', 516666, 60, 516666, 60),
        (1, 1, 1, 1, false, '2027-02-01', 1000000, 100, 750000, 75))
    insert into portion (kitchen_id, meal_id, package_id, eater_id, milligrams, cents)
      values (1, 1, 1, 2, 1033333, 120), (1, 1, 3, 2, 250000, 25)
    """
  with_rows_from(:before_specks, old_rows, (_, bo) => {
    expect bo.grams_left(milk) == ["0.000", "516.666", "750.000"]
    expect bo.get("/meals/1").json_at("portions.0.grams") == "1033.333"
    expect bo.has_finished(1) and bo.balances() == [145, -145]

    expect bo.delete("/meals/1").status() == 204
    expect packages_in(bo.eat([bo], milk, "1.5 l")) == [1, 2]
    expect bo.grams_left(milk) == ["0.000", "0.000", "1000.000"]
  })
}

test "a shortage that an older build forgave still counts as forgiven" {
  old_rows: Sql = """
    insert into meal (kitchen_id, eaten_on, logged_by, eater_ids)
      select 1, '2027-02-02', 1, array[1] from generate_series(1, 3);
    insert into crumb (kitchen_id, meal_id, food_id, specks)
      values (1, 1, 1, -80000), (1, 2, 1, 240000), (1, 3, 1, -240000)
    """
  with_rows_from(:before_forgiven_marks, old_rows, (_, _) => {
    expect test_db.rows("select meal_id from crumb where is_forgiven") == [["3"]]
  })
}

test "a meal that an older build left on a spoiled package stays until it's served again" {
  old_rows: Sql = """
    insert into meal (kitchen_id, eaten_on, logged_by, eater_ids)
      values (1, '2027-02-27', 1, array[1]);
    with bought as (insert into package (kitchen_id, food_id, buyer_id, owner_id, is_private,
        bought_on, spoiled_on, specks, cents, specks_left, cents_left)
      values (1, 1, 1, 1, false, '2027-02-22', '2027-02-24', 2400000000, 100, 1200000000, 50))
    insert into portion (kitchen_id, meal_id, package_id, eater_id, specks, cents)
      values (1, 1, 1, 1, 1200000000, 50)
    """
  with_rows_from(:before_serving_again, old_rows, (ann, _) => {
    _ = (ann.buy(milk, "10 g", 200, day: -3), ann.drink(1, day: -6))
    expect ann.portions(1) == [(carton_a, 5, 50)]

    served_again = if each(true, false) { ann.spoil(carton_a) } else { ann.try_drink(6, day: -6) }
    expect served_again.status() < 300 and ann.portions(1) == [(carton_b, 5, 100)]
  })
}

test "a list that an older build stored keeps its items and ticks, and works as before" {
  old_rows: Sql = """
    insert into package (kitchen_id, food_id, buyer_id, owner_id, is_private, bought_on,
        specks, cents, specks_left, cents_left)
      select 1, 1, 2, 2, false, '2027-02-01', 240000000, 100, 240000000, 100
      from generate_series(1, 3);
    insert into errand (kitchen_id, food_id, specks, cents, buyer_id, receiver_id, package_id)
      values (1, 1, 240000000, 100, 2, 1, 2), (1, 2, 240000000, 360, 2, 1, null)
    """
  with_rows_from(:before_long_lists, old_rows, (_, bo) => {
    expect errands_in(bo.get("/shopping-list")) == [(eggs, 2, 1), (milk, 2, 1)]
    expect bo.ticks() == [0, 2]

    expect bo.delete("/packages/2").status() == 204 and bo.ticks() == [0, 3]
    expect bo.delete("/packages/3").status() == 204 and bo.ticks() == [0, 0]
    box = bo.buy(eggs, "5 g", 360, day: each(0, -10))
    expect bo.ticks() == [box, 0]

    expect bo.eat([bo], milk, "1 g").status() == 201 and bo.draw_up() == [(milk, 1, 1)]
    _ = bo.buy_carton(day: -1)
    expect bo.ticks() == [0]
  })
}

test "a private package that an older build stored can be shared, and its meals stay private" {
  old_rows: Sql = """
    insert into meal (kitchen_id, eaten_on, logged_by, eater_ids)
      select 1, '2027-02-27', 1, array[1] from generate_series(1, 2);
    with bought as (insert into package (kitchen_id, food_id, buyer_id, owner_id, is_private,
        bought_on, specks, cents, specks_left, cents_left)
      values (1, 1, 1, 1, false, '2027-02-22', 2400000000, 100, 1680000000, 70),
        (1, 1, 1, 1, true, '2027-02-22', 2400000000, 100, 1200000000, 50))
    insert into portion (kitchen_id, meal_id, package_id, eater_id, specks, cents)
      values (1, 1, 1, 1, 720000000, 30), (1, 2, 2, 1, 1200000000, 50)
    """
  with_rows_from(:before_sharing, old_rows, (ann, _) => {
    expect ann.forecast() == [(3, 7, 0)]
    expect ann.share(2).status() == 200 and ann.forecast() == [(3, 12, 0)]
  })
}

test "a package that an older build shared counts as shared on its day of purchase" {
  // Carton A has spoiled. Ann's meal had 5 g of carton B, of which 3 g were private.
  old_rows: Sql = """
    insert into absence (kitchen_id, housemate_id, first_day, last_day)
      values (1, 2, '2027-02-23', '2027-03-31');
    insert into meal (kitchen_id, eaten_on, logged_by, eater_ids)
      values (1, '2027-02-27', 1, array[1]);
    with bought as (insert into package (kitchen_id, food_id, buyer_id, owner_id, is_private,
        is_shared, bought_on, spoiled_on, specks, cents, specks_left, cents_left)
      values (1, 1, 1, 1, false, true, '2027-02-22', '2027-02-24', 2400000000, 100, 2400000000, 100),
        (1, 1, 1, 1, false, true, '2027-02-22', null, 2400000000, 100, 1200000000, 50))
    insert into portion (kitchen_id, meal_id, package_id, eater_id, specks, private_specks, cents)
      values (1, 1, 2, 1, 1200000000, 720000000, 50)
    """
  with_rows_from(:before_days_of_sharing, old_rows, (ann, _) => {
    expect ann.balances() == [50, -50] and ann.forecast() == [(2, 5, 0)]

    _ = ann.buy_carton(day: -7)
    expect ann.spoil(carton_a, day: -7).status() == 200
    expect ann.spoil(carton_b, day: -3).text_at("code") == "eaten_later"
    expect ann.portions(1) == [(carton_b, 5, 50)]
  })
}
