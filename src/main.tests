// These tests run the real server beside an empty database, on a simulated network and clock. The
// clock starts on 2027-03-01, just after 09:00 UTC.
import keys { FakeKeys }
import server/db { Schema }
import server/scenarios { TestClient, anonymous, as_user }
import server/test_db

with scenarios

const admin_token: Str = "the operator's token for tests"

// The test database accepts any client, so its password is empty.
with Keys, KeyChecks =
  FakeKeys.with_keys([("DATABASE_URL", "".bytes), ("ADMIN_TOKEN", admin_token.bytes)])

fn with_server(scene: fn()) { test_db.run(main, database.Migrations.steps, scene) }

fn with_token(name: Str, token: Str) -> TestClient {
  as_user(name).with_header("authorization", "Bearer {token}")
}

fn operator() -> TestClient { with_token("operator", admin_token) }

// ## Kitchens and housemates

test "only the operator opens a kitchen, in a real time zone" {
  with_server(() => {
    expect anonymous().post("/kitchens", `{"name":"Flat 4"}`).status() == 401
    expect operator().post("/kitchens", `{"name":"Flat 4"}`).status() == 201
    expect operator().post("/kitchens", `{"name":"Flat 5","time_zone":"Mars"}`).status() == 400
  })
}
