#!/usr/bin/env python3
"""Fills kitchens to their quotas, and sends the largest request to each route that grows with them.

test/harness.py says what it needs.
"""
import pathlib
import sys

sys.path.insert(0, str(pathlib.Path(__file__).resolve().parent.parent / "test"))
from harness import GRAM, TODAY, call, day, open_kitchen, server, sql


class FullKitchen:
    """Has 40 housemates with 200 absences each, and 1,000 foods."""

    def __init__(self):
        opened = open_kitchen(moved_in="2020-01-01")
        self.id, self.token = opened["id"], opened["token"]
        sql(f"""
            insert into housemate (kitchen_id, name, name_key, moved_in, token_hash)
              select {self.id}, n, n, '2020-01-01', sha256(('{self.id}/' || n)::bytea)
              from generate_series(2, 40) n;
            insert into absence (kitchen_id, housemate_id, first_day, last_day)
              select kitchen_id, id, date '2020-01-01' + n, date '2020-01-01' + n
              from housemate, generate_series(0, 199) n where kitchen_id = {self.id};
            insert into food (kitchen_id, name, name_key)
              select {self.id}, n, n from generate_series(9, 1000) n""")
        self.people = [person["id"] for person in self.call("GET", "")["housemates"]]
        self.foods = [food["id"] for food in self.call("GET", "/foods")["items"]]

    def call(self, method, path, body=None, status=200):
        reply, seconds = call(self.token, method, f"/kitchens/{self.id}{path}", body, status)
        print(f"{seconds:6.2f} s {status} {method} /kitchens/{self.id}{path}", flush=True)
        return reply

    def eat(self, foods, grams, status=201, on=None):
        ingredients = [{"food_id": food, "quantity": grams, "unit": "g"} for food in foods]
        meal = {"eater_ids": self.people, "ingredients": ingredients, "eaten_on": on}
        return self.call("POST", "/meals", meal, status)

    def stock(self, food, count, specks, on):
        """Adds packages of a cent each, which the last housemate bought. Returns the first one's id."""
        return int(sql(f"""
            with bought as (
              insert into package (kitchen_id, food_id, buyer_id, owner_id, is_private, bought_on,
                  specks, cents, specks_left, cents_left)
                select {self.id}, {food}, {self.people[-1]}, {self.people[-1]}, false, '{on}',
                  {specks}, 1, {specks}, 1
                from generate_series(1, {count}) returning id)
            select min(id) from bought""")[0])

    def use_up(self, package, meals, eaters, portions, on):
        """Adds equal meals that finish a package. The first `portions` of their eaters have some."""
        sql(f"""
            with eaten as (
              insert into meal (kitchen_id, eaten_on, logged_by, eater_ids)
                select {self.id}, '{on}', {eaters[0]}, array{eaters}
                from generate_series(1, {meals}) returning id)
            insert into portion (kitchen_id, meal_id, package_id, eater_id, specks, cents)
              select {self.id}, eaten.id, {package}, eater_id, specks / {meals * portions},
                (row_number() over () = 1)::int
              from eaten, unnest(array{eaters[:portions]}) eater_id, package where package.id = {package};
            update package set specks_left = 0, cents_left = 0 where id = {package}""")

    def spoil(self, package, on, status=200):
        return self.call("PUT", f"/packages/{package}/spoilage", {"spoiled_on": on}, status)

    def buy(self, food, status=201):
        return self.call("POST", "/packages", {"food_id": food, "quantity": 1, "unit": "kg", "cents": 1}, status)

    def balances(self):
        cents = [one["cents"] for one in self.call("GET", "/balances")["balances"]]
        assert sum(cents) == 0
        return cents

    def balances_by_receipts(self):
        """What each paid, less what they ate, what they still own and a 40th of what spoiled."""
        return [int(cents) for cents in sql(f"""
            with entry (who, cents) as (
              select buyer_id, cents from package
              union all select eater_id, -cents from portion
              union all select owner_id, -cents_left from package where spoiled_on is null
              union all select {self.people[0]} + place, -(cents_left / 40 + (place < cents_left % 40)::int)
                from package, generate_series(0, 39) place where spoiled_on is not null)
            select sum(cents) from entry group by who order by who""")]


def long_history():
    """All but the last 399 packages were partly eaten by ten people, and then spoiled."""
    kitchen = FullKitchen()
    person, food = kitchen.people[0], kitchen.foods[0]
    sql(f"""
        insert into package (kitchen_id, food_id, buyer_id, owner_id, is_private, bought_on,
            spoiled_on, specks, cents, specks_left, cents_left)
          select {kitchen.id}, {food} + n % 1000, {person} + n % 40, {person} + n % 40, false,
            '2020-01-01', case when n < 49600 then date '2020-12-31' end, {1000 * GRAM}, 900 + n % 977,
            case when n < 49600 then {900 * GRAM} else {1000 * GRAM} end,
            case when n < 49600 then 800 else 900 end + n % 977
          from generate_series(0, 49998) n;
        insert into meal (kitchen_id, eaten_on, logged_by, eater_ids)
          values ({kitchen.id}, '2020-01-01', {person}, array[{person}]);
        insert into portion (kitchen_id, meal_id, package_id, eater_id, specks, cents)
          select kitchen_id, (select max(id) from meal), id, {person} + (id / 40 + n * 3) % 40, {10 * GRAM}, 10
          from package, generate_series(1, 10) n
          where kitchen_id = {kitchen.id} and spoiled_on is not null""")
    sql("analyze package, portion")

    assert kitchen.balances() == kitchen.balances_by_receipts()
    assert len(kitchen.call("GET", "/absences")["items"]) == 8000
    errands = kitchen.call("POST", "/shopping-list", status=201)["items"]
    assert len(errands) == 601
    own = next(errand for errand in errands if errand["buyer_id"] == person)
    package = kitchen.buy(own["food_id"])["id"]
    kitchen.call("PUT", f"/packages/{package}/spoilage", {})
    kitchen.call("GET", f"/packages/{package - 1000}")
    kitchen.call("GET", "/packages?on_shelf=true")

    meal = kitchen.eat(kitchen.foods[600:700], 400)
    assert len(meal["portions"]) == 4000

    # Now every quota is used up.
    trip = {"first_day": "2021-01-01", "last_day": "2021-01-01"}
    for refusal in [
        kitchen.eat(kitchen.foods[600:601], 1, 409),
        kitchen.buy(food, 409),
        kitchen.call("POST", "/foods", {"name": "tofu"}, 409),
        kitchen.call("POST", "/absences", trip, 409),
    ]:
        assert refusal["code"] == "over_quota"
    kitchen.call("DELETE", f"/meals/{meal['id']}", status=204)


def one_huge_meal():
    """A meal of 100 ingredients uses 50,000 packages of the same food."""
    kitchen = FullKitchen()
    person, food = kitchen.people[0], kitchen.foods[0]
    sql(f"""
        insert into package (kitchen_id, food_id, buyer_id, owner_id, is_private, bought_on,
            specks, cents, specks_left, cents_left)
          select {kitchen.id}, {food}, {person}, {person}, false, '2020-01-01', {GRAM}, 7, {GRAM}, 7
          from generate_series(1, 50000)""")
    sql("analyze package, portion")
    meal = kitchen.eat([food] * 100, 500)
    assert sum(portion["cents"] for portion in meal["portions"]) == 350_000
    assert kitchen.balances() == [39 * 8750] + [-8750] * 39
    kitchen.call("DELETE", f"/meals/{meal['id']}", status=204)


def many_crumbs():
    """Each of 49,000 meals for ten finished a package of the same food, and took a speck too."""
    kitchen = FullKitchen()
    person, food = kitchen.people[0], kitchen.foods[0]
    sql(f"""
        with bought as (
          insert into package (kitchen_id, food_id, buyer_id, owner_id, is_private, bought_on,
              specks, cents, specks_left, cents_left)
            select {kitchen.id}, {food}, {person}, {person}, false, '2020-01-01', {10 * GRAM}, 10, 0, 0
            from generate_series(1, 49000) returning id),
        eaten as (
          insert into meal (kitchen_id, eaten_on, logged_by, eater_ids)
            select {kitchen.id}, '2020-01-01', {person}, array(select generate_series({person}, {person + 9}))
            from generate_series(1, 49000) returning id)
        insert into portion (kitchen_id, meal_id, package_id, eater_id, specks, cents)
          select {kitchen.id}, (select min(id) from eaten) + n, (select min(id) from bought) + n,
            {person} + seat, {GRAM}, 1
          from generate_series(0, 48999) n, generate_series(0, 9) seat;
        insert into crumb (kitchen_id, meal_id, food_id, specks)
          select kitchen_id, id, {food}, 1 from meal where kitchen_id = {kitchen.id};
        insert into package (kitchen_id, food_id, buyer_id, owner_id, is_private, bought_on,
            specks, cents, specks_left, cents_left)
          values ({kitchen.id}, {food}, {person}, {person}, false, '2020-01-01', {GRAM - 49000}, 1, {GRAM - 49000}, 1)""")
    sql("analyze package, portion, meal, crumb")
    assert kitchen.eat([food], 2, 409)["code"] == "not_enough"
    kitchen.eat([food], 1)


def served_again_from_a_full_shelf():
    """2,000 portions are served again, each time from 50,000 packages. The last meals use them all."""
    for meals, eaters, portions, specks in [
        (2000, 39, 1, GRAM // 1000),
        (50, 40, 40, 40 * GRAM),
        (2000, 1, 1, 24 * GRAM),
    ]:
        kitchen = FullKitchen()
        food = kitchen.foods[0]
        first = kitchen.stock(food, 1, meals * specks, "2020-01-01")
        kitchen.stock(food, 49999, GRAM, "2020-01-05")
        kitchen.use_up(first, meals, kitchen.people[:eaters], portions, "2020-01-06")
        sql("analyze package, portion, meal")
        assert kitchen.spoil(first, "2020-01-03")["cents"] == 1
        kitchen.balances()


def served_again_after_a_long_history():
    """A late meal is short of 100 foods, takes back 2,000 portions, and fills their quota."""
    kitchen = FullKitchen()
    foods = kitchen.foods[:100]
    for food in foods:
        eaten = kitchen.stock(food, 1, 4940 * GRAM, "2020-01-01")
        kitchen.use_up(eaten, 494, kitchen.people[:10], 10, "2020-01-01")
        wanted = kitchen.stock(food, 1, 20 * GRAM, "2020-01-01")
        kitchen.use_up(wanted, 20, kitchen.people[:1], 1, "2020-01-06")
        kitchen.stock(food, 1, GRAM // 1000, "2020-01-01")
        newer = kitchen.stock(food, 1, 20 * GRAM, "2020-01-03")
    sql("analyze package, portion, meal")
    assert kitchen.eat(foods, 21, 409, on="2020-01-02")["code"] == "not_enough"

    # A milligram that's left over splits one later portion of each food in two.
    assert kitchen.eat(foods, 20, 409, on="2020-01-02")["code"] == "over_quota"
    sql(f"delete from package where kitchen_id = {kitchen.id} and specks = {GRAM // 1000}")
    assert len(kitchen.eat(foods, 20, on="2020-01-02")["portions"]) == 4000

    kitchen.stock(food, 40, GRAM // 2, "2020-01-05")
    assert kitchen.spoil(newer, "2020-01-04", 409)["code"] == "over_quota"


def forgiven_again():
    """Of 1,998 meals that are served again, every third is short by the crumbs of the two before."""
    kitchen = FullKitchen()
    person, food = kitchen.people[0], kitchen.foods[0]
    milligram = GRAM // 1000
    first = kitchen.stock(food, 1, 666 * (3 * GRAM + 2 * milligram), "2020-01-01")
    sql(f"""
        insert into package (kitchen_id, food_id, buyer_id, owner_id, is_private, bought_on,
            specks, cents, specks_left, cents_left)
          select {kitchen.id}, {food}, {person}, {person}, false, date '2020-01-02' + n / 3,
            {GRAM + milligram * 2 // 3}, 1, {GRAM + milligram * 2 // 3}, 1
          from generate_series(0, 1997) n;
        with eaten as (
          insert into meal (kitchen_id, eaten_on, logged_by, eater_ids)
            select {kitchen.id}, date '2020-01-02' + n / 3, {person}, array[{person}]
            from generate_series(0, 1997) n returning id)
        insert into portion (kitchen_id, meal_id, package_id, eater_id, specks, cents)
          select {kitchen.id}, id, {first}, {person}, {GRAM} + (nth % 3 = 0)::int * {2 * milligram}, (nth = 1)::int
          from (select id, row_number() over (order by id) as nth from eaten) numbered;
        update package set specks_left = 0, cents_left = 0 where id = {first}""")
    sql("analyze package, portion, meal, crumb")
    kitchen.spoil(first, "2020-01-01")
    assert sql(f"select count(*) from crumb where kitchen_id = {kitchen.id} and is_forgiven") == ["666"]


def shared_after_private_meals():
    """A package is shared after 497,990 portions, and late meals and a report pass over kept meals."""
    kitchen = FullKitchen()
    person, (milk, eggs) = kitchen.people[0], kitchen.foods[:2]
    yesterday = day(-1)
    vat = kitchen.stock(eggs, 1, 497990 * GRAM, yesterday)
    kitchen.use_up(vat, 49799, kitchen.people[:10], 10, yesterday)
    first = kitchen.stock(milk, 49999, 2 * GRAM, "2020-01-05")
    sql(f"""
        update package set specks = specks + {GRAM}, specks_left = {GRAM} where id = {vat};
        update package set buyer_id = {person}, owner_id = {person}, is_private = id = {vat},
            shared_on = case when id <> {vat} then bought_on end
          where id between {vat} and {first + 1999};
        with eaten as (
          insert into meal (kitchen_id, eaten_on, logged_by, eater_ids)
            select {kitchen.id}, '2020-01-06', {person}, array[{person}]
            from generate_series(1, 2000) returning id)
        insert into portion (kitchen_id, meal_id, package_id, eater_id, specks, cents)
          select {kitchen.id}, id, {first - 1} + row_number() over (order by id), {person}, {GRAM}, 1 from eaten;
        update package set specks_left = {GRAM}, cents_left = 0 where id between {first} and {first + 1999};
        update portion set private_specks = specks where kitchen_id = {kitchen.id}""")
    sql("analyze package, portion, meal")

    before = kitchen.balances()
    assert kitchen.eat([eggs], 1, 409, on="2020-01-05")["code"] == "too_late"
    assert not kitchen.call("POST", f"/packages/{vat}/share")["is_private"]
    assert kitchen.balances() == before
    assert [item["grams_needed"] for item in kitchen.call("GET", "/forecast")["items"]] == [0, 0]

    assert kitchen.spoil(first, "2020-01-05", 409)["code"] == "eaten_later"
    assert kitchen.eat([milk], 100_000, 409, on="2020-01-05")["code"] == "not_enough"
    assert kitchen.eat([eggs], 1, 409, on="2020-01-05")["code"] == "not_enough"


def longest_list():
    """Everyone has lately eaten every food, in 490,000 portions, so the list has 20,000 items."""
    kitchen = FullKitchen()
    person, food = kitchen.people[0], kitchen.foods[0]
    sql(f"""
        with bought as (
          insert into package (kitchen_id, food_id, buyer_id, owner_id, is_private, bought_on,
              specks, cents, specks_left, cents_left)
            select {kitchen.id}, {food} + n % 1000, {person} + n % 7, {person} + n % 7, false,
              date '{TODAY}' - 28, {10 * GRAM}, 10 * (1 + n % 97), 0, 0
            from generate_series(0, 48999) n returning id, cents),
        eaten as (
          insert into meal (kitchen_id, eaten_on, logged_by, eater_ids)
            select {kitchen.id}, date '{TODAY}' - 1 - n % 27, {person}, array{kitchen.people}
            from generate_series(0, 48999) n returning id),
        first as (select (select min(id) from bought) as package, (select min(id) from eaten) as meal)
        insert into portion (kitchen_id, meal_id, package_id, eater_id, specks, cents)
          select {kitchen.id}, meal + id - package, id, {person} + ((id - package) / 1000 * 10 + seat) % 40,
            {GRAM}, cents / 10
          from bought, first, generate_series(0, 9) seat""")
    sql("analyze package, portion, meal")

    forecast = kitchen.call("GET", "/forecast?days=31")["items"]
    assert [item["packages"] for item in forecast] == [20] * 1000
    for _ in range(2):
        assert len(kitchen.call("POST", "/shopping-list", {"days": 31}, 201)["items"]) == 20_000

    # One package ticks off all of a food's items, and once it's undone the next twenty do.
    sack = kitchen.buy(food)["id"]
    small = {"food_id": food, "quantity": 10, "unit": "g", "cents": 1}
    later = [kitchen.call("POST", "/packages", small, 201)["id"] for _ in range(21)]
    kitchen.call("DELETE", f"/packages/{sack}", status=204)
    items = kitchen.call("GET", "/shopping-list")["items"]
    assert sorted(item["package_id"] for item in items if "package_id" in item) == later[:20]


def heaviest_forecast():
    """Someone ate 49,999 tonnes of one food in a day, which is more specks than 64 bits hold."""
    kitchen = FullKitchen()
    person, food = kitchen.people[0], kitchen.foods[0]
    yesterday = day(-1)
    kitchen.stock(food, 49999, 10**6 * GRAM, yesterday)
    sql("analyze package, food")
    assert kitchen.call("GET", "/forecast")["items"][0]["grams_in_stock"] == 49999 * 10**6
    sql(f"""
        with eaten as (
          insert into meal (kitchen_id, eaten_on, logged_by, eater_ids)
            values ({kitchen.id}, '{yesterday}', {person}, array[{person}]) returning id)
        insert into portion (kitchen_id, meal_id, package_id, eater_id, specks, cents)
          select kitchen_id, eaten.id, package.id, {person}, specks, cents
          from eaten, package where kitchen_id = {kitchen.id};
        update package set specks_left = 0, cents_left = 0 where kitchen_id = {kitchen.id}""")
    sql("analyze package, portion, meal")
    [item] = kitchen.call("GET", "/forecast?days=31")["items"]
    assert (item["grams_needed"], item["packages"]) == (31 * 49999 * 10**6, 20)


with server():
    long_history()
    one_huge_meal()
    many_crumbs()
    served_again_from_a_full_shelf()
    served_again_after_a_long_history()
    forgiven_again()
    shared_after_private_meals()
    longest_list()
    heaviest_forecast()
