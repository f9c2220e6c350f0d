// Another copy of the server can start, and name a new head referee, while this one is serving.
import keys { FakeKeys }
import tasks
import server/scenarios { Reply, TestClient, wait }
import server/test_db
import ./scenes { Pool, is_saved, is_signed_in, with_pool }

with scenarios, Keys, KeyChecks = FakeKeys.with_keys([("DATABASE_URL", "".bytes)])

// Ray takes over from hana after her request has been let in, and before its body has arrived.
fn during_handover(pool: Pool, send: concurrent fn(TestClient) -> Reply) -> Reply {
  (reply, _) = tasks.all(
    () => send(pool.head.with_slow_body(2s)),
    () => {
      wait(1s)
      expect is_saved("update official set role = 'referee' where name = 'hana'")
      expect is_saved("update official set role = 'head_referee' where name = 'ray'")
    },
  )

  reply
}

test "a former head referee's late request can't remove the new one" {
  with_pool(pool => {
    expect during_handover(pool, hana => hana.call("DELETE", "/officials/ray", `{}`)).status()
      == 403
    expect is_signed_in(pool.referee)
  })
}
