// These tests run the real server beside an empty database, on a simulated network and clock.
import keys { FakeKeys }
import server/db { Schema }
import server/scenarios { anonymous }
import server/test_db
import ./clients { add_researcher, admin, admin_token, with_token }

with scenarios

// The test database accepts any client, so its password is empty.
with Keys, KeyChecks =
  FakeKeys.with_keys([("DATABASE_URL", "".bytes), ("ADMIN_TOKEN", admin_token.bytes)])

fn with_server(scene: fn()) { test_db.run(main, database.Migrations.steps, scene) }

// ## Researchers

test "only the admin adds researchers" {
  with_server(() => {
    bo = `{"name":"bo"}`
    expect add_researcher("ann").post("/researchers", bo).status() == 403
    expect anonymous().post("/researchers", bo).status() == 401
    expect with_token("eve", "a guess").post("/researchers", bo).status() == 401
    expect admin().post("/researchers", bo).status() == 201
  })
}
