// Kitchens that share a server take turns, so that a busy one doesn't hold up the others.
import tasks
import server/scenarios { Reply }
import server/test_db
import ../main
import ./helpers { Mate, eggs, fill_the_house, milk, open_kitchen, rice, with_kitchen }

with main

// It takes a round trip to the database for each of its hundred ingredients.
fn Mate.feast(self) -> Reply { @cook([self], List.filled(100, (rice, Text("1 g")))) }

// Starts a meal that takes over five seconds, and then `flood`. Both have to succeed, and meanwhile
// the neighbor's kitchen has to be answered within a second.
fn expect_no_hold_up(host: Mate, neighbor: Mate, flood: concurrent fn() -> List<Reply>) {
  _ = host.buy(rice, "1 kg", 200)
  scenarios.set_peer("sql", :slow(50ms))
  _ = tasks.all(
    () => { expect host.feast().status() == 201 },
    () => {
      scenarios.wait(1s)
      expect flood().all(reply => reply.status() < 300)
    },
    () => {
      scenarios.wait(3s)
      began = Clock.monotonic()
      expect neighbor.get("").status() == 200
      expect Clock.monotonic() - began < 1s
      scenarios.set_peer("sql", :ok)
    },
  )
}

test "writes that queue up in one kitchen don't hold up another" {
  with_kitchen((ann, bo, _) => {
    expect_no_hold_up(ann, open_kitchen("Di"), () => {
      tasks.map_index(20, _ => bo.try_buy(milk, "1 l", 120))
    })
  })
}

test "a full house can all call at once, and none is refused or holds up another kitchen" {
  set_time_limit(5m)
  with_kitchen((ann, bo, cy) => {
    mates = fill_the_house([ann, bo, cy])
    _ = ann.buy(milk, "1 l", 120)
    first_kind = each(0, 3)
    expect_no_hold_up(ann, open_kitchen("Di"), () => tasks.map_index(mates.size, at => {
      mate = mates[at]
      match first_kind + at % 3 {
        0 => mate.eat([mate], milk, "1 tsp")
        1 => mate.try_buy(eggs, "6 piece", 180)
        2 => mate.leave(-4, -3)
        3 => mate.post("/shopping-list", "")
        4 => mate.post("/token", "")
        else => mate.get("/balances")
      }
    }))
  })
}

test "housemates whose requests arrive slowly don't hold up the others" {
  with_kitchen((ann, bo, _) => {
    slow_bo = Mate { ..bo, client: bo.client.with_slow_body(10s) }
    _ = tasks.all(
      () => {
        expect tasks.map_index(5, _ => slow_bo.try_buy(milk, "1 l", 120).status()) == [201; 5]
      },
      () => {
        scenarios.wait(1s)
        expect ann.buy(rice, "1 kg", 200) == 1
      },
    )
  })
}

test "a request that waits too long for its turn is refused, and isn't saved" {
  set_time_limit(5m)
  with_kitchen((ann, _, _) => {
    scenarios.set_peer("sql", :slow(200ms))
    statuses = tasks.map_index(30, _ => ann.try_buy(milk, "1 l", 120).status())
    expect Set.of(statuses) == Set.of([201, 429])
    expect ann.shelf().size == statuses.count(status => status == 201)
  })
}

test "a kitchen has replies stored for 2,000 keys a day, which is 50 for each of a full house" {
  set_time_limit(10m)
  with_kitchen((ann, bo, _) => {
    for n in 0..2000 {
      expect [ann, bo][n % 2].with_key("{n}").put("/foods/{milk}", `{"name":"milk"}`).status()
        == 200
    }

    expect bo.with_key("more").post("/shopping-list", "").status() == 429
    expect test_db.rows("select count(*) from acted_once") == [["2000"]]

    // It can still read, and write without a key, and other kitchens have their own allowance.
    expect bo.with_key("more").get("").status() == 200 and bo.draw_up() == []
    expect open_kitchen("Di").with_key("more").draw_up() == []

    scenarios.wait(24h + 1m)
    expect bo.with_key("more").draw_up() == []
  })
}
