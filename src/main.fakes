// What the server runs on in a scene: a simulated machine, and its secrets.
import keys { FakeKeys }
import server/scenarios

pub const admin_token: Str = "the admin's token for tests"

// The test database accepts any client, so its password is empty.
pub fn secrets(token: Str = admin_token) -> FakeKeys {
  FakeKeys.with_keys([("DATABASE_URL", "".bytes), ("ADMIN_TOKEN", token.bytes)])
}

// A file of scenes gets these by saying `with main`.
with scenarios
with Keys, KeyChecks = secrets()
