// No route breaks the database's rules, so these tests send it statements of their own.
import keys
import sql
import server/scenarios
import server/test_db
import ./helpers { new_team, with_server }

with scenarios
with Keys, keys.KeyChecks = helpers.server_keys()

// Sends the statements in one transaction, which this rule has to refuse.
fn expect_refused(rule: Str, statements: [Sql]) {
  with db.Pool = db.new_pool(), db.Db = test_db.of_scene() {
    outcome = db.transaction(tx => {
      for statement in statements { tx.execute(db.unchecked(copy statement)) }
      "saved"
    }) catch e {
      "{e.detail()}"
    }

    expect outcome.contains(rule)
  }
}

const second_wordings: Sql = "insert into wording select project, id, 2, 'more', 'eve' from claim"

test "an assumption can't name a future wording, or outlast a rewording" {
  with_server(() => {
    team = new_team()
    team.assume(team.add_claim("a"))
    expect_refused("assumed_wording_exists", ["update claim set assumed_revision = 2"])
    expect_refused("rewording_ends_assumption", [
      second_wordings,
      "update claim set revision = 2, assumed_revision = 2",
    ])
  })
}

test "a claim is at its latest wording, which can't be swapped for another" {
  with_server(() => {
    _ = new_team().add_claim("a")
    expect_refused("claim_is_at_its_latest_wording", [second_wordings])
    expect_refused("claim_is_at_its_latest_wording", ["update claim set revision = 2"])
    expect_refused("wording_is_kept", [
      "delete from wording",
      "insert into wording select project, id, 1, 'false', 'eve' from claim",
    ])
  })
}
