// The tables. `stet test` checks every statement in the program against them.
import server/db
import server/db_rules
import server/idempotency_sql

pub type Migrations {}

// At startup the server runs any of these that it hasn't run before. To change a table, add a step
// at the end, and never edit one that has run. For a rule that spans rows, such as a total, add a
// step from server/db_rules (`stet doc SQL-RULES.checked`).
pub Migrations is db.Schema {
  steps = [
    // Another app has another id, so neither starts on the other's database. Only change it if you
    // copy this project to begin a new app.
    db.app_id("b8b24e422a824f01"),
    idempotency_sql.create_table,
    db.step(
      "create_kitchen",
      "create table kitchen (id bigserial primary key, name text not null, time_zone text not null)",
    ),
    db.step(
      "create_housemate",
      """
        create table housemate (
          id bigserial primary key,
          kitchen_id bigint not null references kitchen,
          name text not null,
          name_key text not null,
          moved_in date not null,
          token_hash bytea not null unique,
          unique (kitchen_id, id),
          unique (kitchen_id, name_key))
        """,
    ),
    db.step(
      "create_food",
      """
        create table food (
          id bigserial primary key,
          kitchen_id bigint not null references kitchen,
          name text not null,
          name_key text not null,
          grams_per_cup numeric(9, 3) check (grams_per_cup > 0),
          grams_per_piece numeric(9, 3) check (grams_per_piece > 0),
          unique (kitchen_id, id),
          unique (kitchen_id, name_key))
        """,
    ),
    db.step(
      "create_package",
      """
        create table package (
          id bigserial primary key,
          kitchen_id bigint not null references kitchen,
          food_id bigint not null,
          owner_id bigint not null,
          is_private boolean not null,
          bought_on date not null,
          milligrams bigint not null check (milligrams > 0),
          cents bigint not null,
          milligrams_left bigint not null check (milligrams_left between 0 and milligrams),
          cents_left bigint not null check (cents_left between 0 and cents),
          check (milligrams_left > 0 or cents_left = 0),
          unique (kitchen_id, id),
          foreign key (kitchen_id, food_id) references food (kitchen_id, id),
          foreign key (kitchen_id, owner_id) references housemate (kitchen_id, id));
        create index package_by_food on package (kitchen_id, food_id, bought_on, id)
        """,
    ),
    db.step(
      "create_meal",
      """
        create table meal (
          id bigserial primary key,
          kitchen_id bigint not null references kitchen,
          name text,
          eaten_on date not null,
          logged_by bigint not null,
          eater_ids bigint[] not null,
          unique (kitchen_id, id),
          foreign key (kitchen_id, logged_by) references housemate (kitchen_id, id));
        create table portion (
          id bigserial primary key,
          kitchen_id bigint not null,
          meal_id bigint not null,
          package_id bigint not null,
          eater_id bigint not null,
          milligrams bigint not null check (milligrams > 0),
          cents bigint not null check (cents >= 0),
          foreign key (kitchen_id, meal_id) references meal (kitchen_id, id),
          foreign key (kitchen_id, package_id) references package (kitchen_id, id),
          foreign key (kitchen_id, eater_id) references housemate (kitchen_id, id));
        create index portion_by_meal on portion (kitchen_id, meal_id, package_id);
        create index portion_by_package on portion (package_id)
        """,
    ),
    db_rules.always(
      "package_adds_up",
      "package",
      """
        milligrams - milligrams_left
            = (select coalesce(sum(milligrams), 0) from portion where package_id = package.id)
          and cents - cents_left
            = (select coalesce(sum(cents), 0) from portion where package_id = package.id)
        """,
    ),
    db.step(
      "create_absence",
      """
        create table absence (
          id bigserial primary key,
          kitchen_id bigint not null,
          housemate_id bigint not null,
          first_day date not null,
          last_day date not null check (last_day >= first_day),
          foreign key (kitchen_id, housemate_id) references housemate (kitchen_id, id));
        create index absence_by_housemate on absence (kitchen_id, housemate_id)
        """,
    ),
    db.step(
      "add_spoilage",
      "alter table package add spoiled_on date check (spoiled_on >= bought_on)",
    ),
    db.step(
      "create_errand",
      """
        alter table food add is_restocked boolean not null default true;
        create table errand (
          kitchen_id bigint not null,
          food_id bigint not null,
          milligrams bigint not null,
          cents bigint not null,
          buyer_id bigint not null,
          receiver_id bigint not null,
          primary key (kitchen_id, food_id),
          foreign key (kitchen_id, food_id) references food (kitchen_id, id),
          foreign key (kitchen_id, buyer_id) references housemate (kitchen_id, id),
          foreign key (kitchen_id, receiver_id) references housemate (kitchen_id, id))
        """,
    ),
    db.step(
      "add_replacements",
      """
        alter table package add buyer_id bigint;
        update package set buyer_id = owner_id;
        alter table package
          alter buyer_id set not null,
          add foreign key (kitchen_id, buyer_id) references housemate (kitchen_id, id),
          add check (buyer_id = owner_id or not is_private);
        alter table errand
          add package_id bigint,
          add foreign key (kitchen_id, package_id) references package (kitchen_id, id)
        """,
    ),
    db_rules.drop("package_adds_up"),
    db.step(
      "weigh_in_specks",
      """
        alter table package rename milligrams to specks;
        alter table package rename milligrams_left to specks_left;
        alter table portion rename milligrams to specks;
        alter table errand rename milligrams to specks;
        update package set specks = specks * 240000, specks_left = specks_left * 240000;
        update portion set specks = specks * 240000;
        update errand set specks = specks * 240000
        """,
    ).block_rollback(),
    db_rules.always(
      "package_adds_up_in_specks",
      "package",
      """
        specks - specks_left
            = (select coalesce(sum(specks), 0) from portion where package_id = package.id)
          and cents - cents_left
            = (select coalesce(sum(cents), 0) from portion where package_id = package.id)
        """,
    ),
    db.step(
      "create_crumb",
      """
        create table crumb (
          kitchen_id bigint not null,
          meal_id bigint not null,
          food_id bigint not null,
          specks bigint not null,
          primary key (kitchen_id, meal_id, food_id),
          foreign key (kitchen_id, meal_id) references meal (kitchen_id, id),
          foreign key (kitchen_id, food_id) references food (kitchen_id, id));
        create index crumb_by_food on crumb (kitchen_id, food_id, meal_id)
        """,
    ),
    // A package that was logged in milligrams may be a whole number of milliliters, rounded down.
    // It gets the fraction back, or it would fall short of meals that are weighed exactly. If it's
    // finished, that goes to its last portion. No weight that's shown for it changes.
    db.step(
      "restore_volumes",
      """
        with gap as (
          select package.id, specks_left = 0 as is_finished, ml - specks % ml as lost
          from package join (select id, (grams_per_cup * 1000000)::bigint as ml from food) food
            on food.id = food_id
          where specks % 240000000 > 0 and specks % ml > 0 and ml - specks % ml < 240000),
        eaten as (
          update portion set specks = specks + lost from gap
          where is_finished and portion.id = (select max(id) from portion where package_id = gap.id))
        update package
        set specks = specks + lost,
          specks_left = case when is_finished then 0 else specks_left + lost end
        from gap where package.id = gap.id
        """,
    ),
    // An older shortage of under a milligram is taken to have been too small to show.
    db.step(
      "mark_forgiven",
      """
        alter table crumb add is_forgiven boolean not null default false;
        update crumb set is_forgiven = true where specks <= -240000
        """,
    ),
    db_rules.on_insert(
      "only_crumbs_are_forgiven",
      "crumb",
      """
        not new.is_forgiven or 0 <= (
          select sum(specks) from crumb
          where kitchen_id = new.kitchen_id and food_id = new.food_id
            and (specks > 0 or is_forgiven))
        """,
    ),
    // This only checks a day that changes, since older builds stored reports that break it.
    db_rules.on_update(
      "spoils_after_its_meals",
      "package",
      """
        new.spoiled_on is not distinct from old.spoiled_on or not exists (
          select from portion join meal on meal.id = portion.meal_id
          where portion.package_id = new.id and meal.eaten_on > new.spoiled_on)
        """,
    ),
    // A list may have several items of one food. An older one has a single item of each.
    db.step(
      "number_errands",
      """
        alter table errand
          add place bigint not null default 0,
          drop constraint errand_pkey,
          add primary key (kitchen_id, food_id, place)
        """,
    ),
    // A shared package was bought as a private one. It's communal now, and still its buyer's.
    db.step(
      "add_sharing",
      """
        alter table package
          add is_shared boolean not null default false,
          add check (not is_shared or (not is_private and buyer_id = owner_id))
        """,
    ),
    // A portion says how much of it was private food, since its package may be shared later. An
    // older build would leave that out.
    db.step(
      "mark_private_portions",
      """
        alter table portion
          add private_specks bigint not null default 0 check (private_specks between 0 and specks);
        update portion set private_specks = specks
        where package_id in (select id from package where is_private)
        """,
    ).block_rollback(),
    // What was had of a package before it was shared only goes back if its meal is undone.
    db_rules.on_delete(
      "private_food_stays_eaten",
      "portion",
      """
        old.private_specks = 0
          or exists (select from package where id = old.package_id and is_private)
          or not exists (select from meal where id = old.meal_id)
        """,
    ),
    // A package that an older build shared counts as shared on its day of purchase.
    db.step(
      "date_sharing",
      """
        alter table package add shared_on date;
        update package set shared_on = bought_on where is_shared
        """,
    ).block_rollback(),
    db.step(
      "drop_is_shared",
      """
        alter table package
          drop is_shared,
          add check (shared_on is null or (not is_private and buyer_id = owner_id)),
          add check (spoiled_on >= shared_on)
        """,
    ),
    // An older list has no day, and a purchase of any day ticks it off.
    db.step("date_errands", "alter table errand add drawn_on date"),
    // Without the kitchen in this index, Postgres may prefer portion_by_meal for one that it takes
    // to be small, and go through all of its portions for each package.
    db.step(
      "index_portions_by_package_and_kitchen",
      """
        drop index portion_by_package;
        create index portion_by_package on portion (package_id, kitchen_id)
        """,
    ),
  ]
}
