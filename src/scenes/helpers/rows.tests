// How scenes reach the database without the server.
import sql
import server/db
import server/test_db

pub fn all_rows() -> List<List<Text?>> {
  test_db.rows("""
    select account::text from account union all select machine::text from machine
    union all select switch::text from switch union all select test::text from test
    union all select resting_switch::text from resting_switch order by 1
    """)
}

// Returns why the database refused the statement, or none if it didn't.
pub fn refusal_of(statement: sql.Statement) -> Text? {
  with db.Pool = db.new_pool(), db.Db = test_db.of_scene() {
    _ = db.execute(statement) catch e { return "{e.detail()}" }
  }

  none
}

pub fn expect_refused(rule: Str, statement: sql.Statement) {
  expect (refusal_of(statement) else "it was accepted").contains(rule)
}
