// What the server finds around it in a test. A file of scenes gets these by saying `with main`.
import keys { FakeKeys }
import server/scenarios

pub const admin_token: Str = "the operator's token for tests"

with scenarios

// The test database accepts any client, so its password is empty.
with Keys, KeyChecks =
  FakeKeys.with_keys([("DATABASE_URL", "".bytes), ("ADMIN_TOKEN", admin_token.bytes)])
