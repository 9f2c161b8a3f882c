// Runs the real server beside a new database, for the tests in scenes/. That has a file for each
// route or group of routes, and their helpers in requests, replies, schools and drawn_schools.
import sql
import server/db { Schema }
import server/test_db

pub fn with_server(scene: fn()) { test_db.run(main, database.Migrations.steps, scene) }

// The database already has these rows.
pub fn with_rows(rows: Sql, scene: fn()) {
  test_db.run(main, database.Migrations.steps, inserts: [rows], scene)
}

// The database begins as the first `step_count` migrations left it, with these rows.
pub fn with_old_database(step_count: Size, rows: Sql, scene: fn()) {
  test_db.run(main, database.Migrations.steps[..step_count], inserts: [rows], scene)
}
