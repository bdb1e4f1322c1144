// Runs the real server beside an empty database, on a simulated network and clock. The tests that
// do so are in scenes/, in a file for each subject.
import sql
import server/db { Schema }
import server/test_db

// Before the server starts, the database has run the first `migrations`, and then `inserts`.
pub fn with_server(migrations: Size = all_migrations, inserts: [Sql] = [], scene: fn()) {
  test_db.run(main, database.Migrations.steps[..migrations], inserts: inserts, scene)
}

const all_migrations = database.Migrations.steps.size
