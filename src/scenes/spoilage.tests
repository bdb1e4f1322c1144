// Reporting that a package spoiled, and who bears the loss. A report that moves meals is in
// serving_again.tests.
import server/scenarios { move_clock }
import ../main { with_server }
import ./helpers {
  Few, RecentDay, Seat, Sittings, carton_a, date, milk, open_kitchen, packages_in, rice, seated,
  with_a_shared_rest, with_kitchen, write_by_hand,
}

with main

// ## Who pays

test "what's left of spoiled communal food is shared, and leaves the shelf" {
  with_kitchen((ann, bo, cy) => {
    package = ann.buy(rice, "1 kg", 400)
    _ = bo.eat([bo], rice, "250 g")
    spoiled = cy.spoil(package)
    expect spoiled.int_at("cents") == 300 and spoiled.int_at("shares.size") == 3
    expect ann.balances() == [300, -200, -100]
    expect ann.get("/packages?on_shelf=true").int_at("items.size") == 0
    expect ann.eat([ann], rice, "1 g").text_at("code") == "not_enough"

    expect bo.delete("/packages/{package}/spoilage").status() == 204
    expect ann.get("/packages/{package}/spoilage").status() == 404
    expect ann.balances() == [100, -100, 0] and ann.eat([ann], rice, "1 g").status() == 201
  })
}

test "nobody pays for food that was bought and spoiled while they were away" {
  with_kitchen((ann, bo, cy) => {
    package = ann.buy(milk, "1 l", 120, day: -19)
    _ = ann.spoil(package, day: -9)
    expect ann.balances() == [80, -40, -40]

    // Cy logs two trips afterward, which together cover those days.
    trip = cy.leave(-14, -9).int_at("id")
    expect ann.balances() == [80, -40, -40]
    _ = cy.leave(-19, -15)
    expect ann.balances() == [60, -60, 0]

    // Reporting it again keeps its day, and a newcomer doesn't inherit it.
    expect bo.spoil(package).text_at("spoiled_on") == date(-9)
    _ = bo.post("/housemates", `{"name":"Di"}`)
    expect ann.balances() == [60, -60, 0, 0]

    _ = cy.delete("/absences/{trip}")
    expect ann.balances() == [80, -40, -40, 0]
  })
}

test "spoiled private food is its owner's loss, and only theirs to throw out" {
  with_kitchen((ann, bo, _) => {
    package = ann.buy(milk, "1 l", 120, is_private: true)
    expect bo.spoil(package).status() == 403
    expect ann.spoil(package).int_at("shares.size") == 0 and ann.balances() == [0, 0, 0]
    expect bo.delete("/packages/{package}/spoilage").status() == 403
  })
}

test "food spoils between its purchase and today, and only if some is left" {
  with_kitchen((ann, _, _) => {
    package = ann.buy(milk, "1 l", 120, day: -19)
    expect ann.spoil(package, day: each(-20, 1)).status() == 400
    _ = ann.eat([ann], milk, "1 l")
    expect ann.spoil(package).text_at("code") == "finished"
  })
}

test "each spoiled package is counted once, however many batches they're read in" {
  with_kitchen((ann, _, _) => {
    write_by_hand([
      """
        insert into package (kitchen_id, food_id, buyer_id, owner_id, is_private, bought_on,
          spoiled_on, specks, cents, specks_left, cents_left)
        select 1, 1, 1, 1, false, '2027-02-01', '2027-02-02', 240000, 3, 240000, 3
        from generate_series(1, 2001)
        """,
    ])

    expect ann.balances() == [4002, -2001, -2001]
  })
}

// ## Meals that are logged or undone afterward

test "a meal that's undone goes back into a package that has since spoiled" {
  with_kitchen((ann, bo, _) => {
    package = ann.buy(rice, "1 kg", 300)
    meal = bo.eat([bo], rice, "500 g").int_at("id")
    _ = ann.spoil(package)
    _ = bo.delete("/meals/{meal}")
    expect ann.balances() == [200, -100, -100]
  })
}

test "a meal that's logged late uses its eater's own food that has spoiled since" {
  with_kitchen((ann, bo, _) => {
    _ = ann.buy(milk, "1 l", 120, day: -4)
    own = bo.buy(milk, "1 l", 120, day: -4)
    _ = bo.spoil(own, day: -1)

    expect packages_in(bo.eat([bo], milk, "500 ml", day: -3)) == [own]
    expect ann.get("/packages/{own}/spoilage").int_at("cents") == 60
    expect ann.balances() == [-20, 40, -20]
  })
}

test "if late meals turn out to have finished a spoiled package, nothing of it was lost" {
  with_kitchen((ann, bo, _) => {
    carton = ann.buy(milk, "1 l", 120, day: -4)
    _ = ann.spoil(carton, day: -1)
    expect bo.eat([bo], milk, "1 l", day: -1).text_at("code") == "not_enough"

    meal = bo.eat([bo], milk, "1 l", day: -2).int_at("id")
    expect bo.has_finished(carton) and ann.balances() == [120, -120, 0]
    expect ann.get("/packages/{carton}/spoilage").int_at("cents") == 0

    _ = bo.delete("/meals/{meal}")
    expect ann.shelf() == [] and ann.balances() == [80, -40, -40]
  })
}

data Carton { owner: Seat, is_private: Bool, spoiled_on: RecentDay? }
type Cartons = List<Carton> where 2 <= it.size <= 3

test "meals use the same food whether they're logged before or after a later day's spoiling" (
  cartons: Cartons,
  sittings: Sittings,
) {
  set_time_limit(5m)
  with_kitchen((ann, bo, cy) => {
    mates = [ann, bo, cy]
    var milks = List<Int>()

    // The milk is logged day by day. The rice is the same, but all its spoiling is reported first.
    for carton in cartons {
      owner = mates[carton.owner]
      milks.push(owner.buy(milk, "5 g", 50, carton.is_private, day: -4))
      bag = owner.buy(rice, "5 g", 50, carton.is_private, day: -4)
      if carton.spoiled_on is some(day) { _ = owner.spoil(bag, day) }
    }

    for day in -4..=-1 {
      for at, carton in cartons {
        if carton.spoiled_on == day { _ = mates[carton.owner].spoil(milks[at], day) }
      }

      for sitting in sittings.filter(one => one.day == day) {
        eaters = seated(mates, [sitting.host, sitting.guest])
        on_time = ann.eat(eaters, milk, "2 g", day)
        expect ann.eat(eaters, rice, "2 g", day).status() == on_time.status()
        expect ann.grams_left(rice) == ann.grams_left(milk)
      }
    }
  })
}

// ## Shared packages

test "anyone may report a shared carton spoiled, and everyone bears the loss" {
  with_kitchen((ann, bo, cy) => {
    carton = ann.buy_private_carton()
    _ = ann.share(carton)
    _ = bo.drink(100, day: 0)
    expect cy.spoil(carton).status() == 200
    expect ann.loss(carton) == (90, [(ann.id, 30), (bo.id, 30), (cy.id, 30)])
    expect ann.balances() == [70, -40, -30]
  })
}

test "a shared carton's days as a private one don't count for its spoiling" {
  with_kitchen((ann, bo, cy) => {
    carton = ann.buy(milk, "1000 g", 300, is_private: true, day: -5)
    _ = (bo.leave(-4, 7), ann.share(carton))
    refused = cy.spoil(carton, day: -1)
    expect refused.status() == 400 and refused.text_at("field") == "spoiled_on"
    expect cy.spoil(carton).status() == 200 and ann.balances() == [150, 0, -150]
  })
}

test "a report for a day before the sharing is refused, and moves no meal" {
  with_a_shared_rest((ann, bo, _) => {
    expect bo.spoil(carton_a, day: -3).text_at("field") == "spoiled_on"
    expect ann.portions(1) == [(carton_a, 400, 40)] and ann.balances() == [0, 0, 0]
  })
}

test "a report is checked against the purchase, then the sharing, and then what's left" {
  with_kitchen((ann, bo, cy) => {
    carton = ann.buy_private_carton(day: -5)
    _ = (ann.share(carton), bo.drink(1000, day: 0))
    for (day, event) in [(-6, "bought"), (-5, "shared")] {
      refused = cy.spoil(carton, day)
      expect refused.status() == 400
      expect refused.text_at("error") == "spoiled_on: That's before it was {event}."
    }

    finished = cy.spoil(carton, day: 0)
    expect finished.status() == 409 and finished.text_at("code") == "finished"
  })
}

test "the day of sharing is the kitchen's own" {
  with_server(() => {
    ann = open_kitchen("Ann", time_zone: "Pacific/Honolulu")

    // It's still yesterday there.
    carton = ann.buy_private_carton(day: -5)
    _ = ann.share(carton)
    expect [-2, -1].map(day => ann.spoil(carton, day).status()) == [400, 200]
  })
}

// The days that someone is away.
data Trip { first: TripDay, length: TripLength }
type TripDay = Int where -3 <= it <= 2
type TripLength = Int where 1 <= it <= 4

test "a shared carton's loss falls on just those who were home while it was communal" (
  trips: [Trip; 3],
  days_until_report: Few,
) {
  set_time_limit(5m)
  with_kitchen((ann, bo, cy) => {
    mates = [ann, bo, cy]
    carton = bo.buy(milk, "1000 g", 60, is_private: true, day: -5)
    for seat, trip in trips { _ = mates[seat].leave(trip.first, trip.first + trip.length) }

    // Asking to share it again doesn't change the day.
    for _ in 0..days_until_report {
      expect bo.share(carton).status() == 200
      move_clock(24h)
    }

    expect cy.spoil(carton, day: -1).status() == 400
    for day in 0..=days_until_report {
      seats = [0, 1, 2].filter(seat => {
        trips[seat].first > 0 or trips[seat].first + trips[seat].length < day
      })

      payers: List<Int> = if seats.is_empty() { [bo.id] } else { seats.map(seat => mates[seat].id) }
      expect cy.spoil(carton, day).status() == 200
      expect ann.loss(carton) == (60, payers.map(id => (id, 60 / payers.size)))
    }
  })
}
