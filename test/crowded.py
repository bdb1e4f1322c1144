#!/usr/bin/env python3
"""Times a large kitchen's requests when it's alone, and then among 5,000 small ones."""
from harness import GRAM, TODAY, call, day, open_kitchen, server, sql


class Kitchen:
    def __init__(self):
        opened = open_kitchen(moved_in=day(-800))
        self.id, self.token, self.ann = opened["id"], opened["token"], opened["housemate_id"]
        self.milk = call(self.token, "GET", f"/kitchens/{self.id}/foods")[0]["items"][0]["id"]
        self.seconds = {}

    def call(self, name, method, path, body=None, status=200):
        reply, self.seconds[name] = call(self.token, method, f"/kitchens/{self.id}{path}", body, status)
        return reply

    def eat(self, name, grams, on, status=201):
        milk = {"food_id": self.milk, "quantity": grams, "unit": "g"}
        meal = {"eater_ids": [self.ann], "ingredients": [milk], "eaten_on": day(on)}
        return self.call(name, "POST", "/meals", meal, status)

    def buy(self, name, on, is_private=False):
        carton = {"food_id": self.milk, "quantity": 1000, "unit": "g", "cents": 100}
        bought = self.call(name, "POST", "/packages", {**carton, "bought_on": day(on), "is_private": is_private}, 201)
        return f"/packages/{bought['id']}"

    def time_requests(self):
        """Uses every route that reads packages or meals, and returns how long each request took."""
        self.seconds = {}
        self.call("balances", "GET", "/balances")
        self.call("forecast", "GET", "/forecast?days=7")
        self.call("list", "POST", "/shopping-list", {"days": 7}, 201)
        assert self.eat("short late meal", 900_000, -5, 409)["code"] == "not_enough"

        self.call("long list", "POST", "/shopping-list", {"days": 31}, 201)
        self.call("undo purchase", "DELETE", self.buy("purchase", 0), status=204)
        self.call("share", "POST", self.buy("private purchase", 0, is_private=True) + "/share")

        # Ann has this carton before any other, and the report moves her meal off it.
        carton = self.buy("old purchase", -750)
        meal = f"/meals/{self.eat('meal', 100, 0)['id']}"
        assert self.call("late report", "PUT", carton + "/spoilage", {"spoiled_on": day(-1)})["cents"] == 100
        for path in ["/packages", "/packages?on_shelf=true", "/meals", "/shopping-list"]:
            self.call(path, "GET", path)
        self.call("show package", "GET", f"/packages/{self.call('show meal', 'GET', meal)['portions'][0]['package_id']}")
        self.call("show spoilage", "GET", carton + "/spoilage")
        self.call("undo report", "DELETE", carton + "/spoilage", status=204)
        self.call("undo meal", "DELETE", meal, status=204)
        self.call("undo old purchase", "DELETE", carton, status=204)
        return self.seconds


def add_housemates(kitchens, count):
    sql(f"""
        insert into housemate (kitchen_id, name, name_key, moved_in, token_hash)
          select id, n, n, '{day(-800)}', sha256((id || '/' || n)::bytea)
          from kitchen, generate_series(1, {count}) n
          where {kitchens} and n > (select count(*) from housemate where kitchen_id = kitchen.id)
          order by id, n""")


def large_kitchen():
    """Ten have logged two years. Each day they buy every staple, and have 12 meals of three."""
    kitchen = Kitchen()
    add_housemates(f"id = {kitchen.id}", 10)
    sql(f"""
        create temp table purchase as
          select nextval('package_id_seq') as id, ago, food
          from generate_series(730, 0, -1) ago, generate_series(0, 7) food;
        create temp table sitting as
          select nextval('meal_id_seq') as id, ago, nth, array(
              select {kitchen.ann} + (ago + nth + seat) % 10
              from generate_series(1, (array[1, 1, 2, 4, 10])[1 + (ago + nth) % 5]) seat) as eaters
          from generate_series(730, 0, -1) ago, generate_series(0, 11) nth;
        insert into package (id, kitchen_id, food_id, buyer_id, owner_id, is_private, bought_on,
            specks, cents, specks_left, cents_left)
          select id, {kitchen.id}, {kitchen.milk} + food, {kitchen.ann} + id % 10, {kitchen.ann} + id % 10,
            false, date '{TODAY}' - ago, {1000 * GRAM}, 100, food / 4 * {200 * GRAM}, food / 4 * 20
          from purchase;
        insert into meal (id, kitchen_id, eaten_on, logged_by, eater_ids)
          select id, {kitchen.id}, date '{TODAY}' - ago, eaters[1], eaters from sitting;
        insert into portion (kitchen_id, meal_id, package_id, eater_id, specks, cents)
          select {kitchen.id}, sitting.id, purchase.id, unnest(eaters),
            {200 * GRAM} / cardinality(eaters), 20 / cardinality(eaters)
          from sitting join purchase using (ago) where (food + 40 - 3 * nth) % 8 < 3
          order by sitting.id""")
    return kitchen


def small_kitchens():
    """Each of 5,000 has three housemates, a carton and five meals. Returns 90 of them."""
    callers = [Kitchen() for _ in range(90)]
    small = f"kitchen.id >= {callers[0].id}"
    sql("insert into kitchen (name, time_zone) select 'Flat', 'UTC' from generate_series(91, 5000)")
    add_housemates(small, 3)
    sql(f"""
        insert into food (kitchen_id, name, name_key)
          select id, n, n from kitchen, generate_series(1, 8) n where id > {callers[-1].id} order by id;
        create temp table flat as
          select id as kitchen_id, (select min(id) from food where kitchen_id = kitchen.id) as milk,
            array(select id from housemate where kitchen_id = kitchen.id order by id) as people
          from kitchen where {small};
        insert into package (kitchen_id, food_id, buyer_id, owner_id, is_private, bought_on,
            specks, cents, specks_left, cents_left)
          select kitchen_id, milk, people[1], people[1], false, '{day(-6)}', {1000 * GRAM}, 100, {500 * GRAM}, 50
          from flat;
        insert into meal (kitchen_id, eaten_on, logged_by, eater_ids)
          select kitchen_id, date '{TODAY}' - ago, people[1], people[1:1 + least(ago, 1)]
          from flat, generate_series(0, 4) ago order by kitchen_id;
        insert into portion (kitchen_id, meal_id, package_id, eater_id, specks, cents)
          select kitchen_id, meal.id, package.id, unnest(eater_ids),
            {100 * GRAM} / cardinality(eater_ids), 10 / cardinality(eater_ids)
          from flat join meal using (kitchen_id) join package using (kitchen_id) order by meal.id""")
    return callers


def analyze():
    """Postgres would do this by itself, once a tenth of a table has changed."""
    for table in ["kitchen", "housemate", "food", "package", "meal", "portion"]:
        sql(f"alter table {table} set (autovacuum_enabled = off); analyze {table}")


with server():
    large = large_kitchen()
    analyze()
    alone = large.time_requests()
    small = small_kitchens()
    analyze()

    # Postgres takes this one for a small kitchen, as it does any but the hundred largest.
    unnoticed = large_kitchen()

with server():
    for kitchen in small:
        kitchen.time_requests()
    crowded, unknown = large.time_requests(), unnoticed.time_requests()

print(f"{'seconds':24}  alone crowded unnoticed")
for name in alone:
    print(f"{name:24} {alone[name]:6.2f} {crowded[name]:7.2f} {unknown[name]:9.2f}")

# The second bound is for a machine on which a request is slow even alone.
assert all(crowded[name] < max(1, 4 * alone[name]) for name in alone)
assert all(unknown[name] < max(2, 20 * alone[name]) for name in alone)
