// These tests run the real server beside an empty database, on a simulated network and clock.
import keys { FakeKeys }
import server/scenarios
import ./scenes { try_sign_in, with_server }

// The test database accepts any client, so its password is empty.
with scenarios, Keys, KeyChecks = FakeKeys.with_keys([("DATABASE_URL", "".bytes)])

test "the head referee signs in with the password from the settings" {
  with_server(() => {
    expect try_sign_in("hana", "hana at the pool").status() == 204
    expect try_sign_in("Hana ", "hana at the pool").status() == 204
    expect try_sign_in("hana", "a wrong guess").status() == 401
    expect try_sign_in("nobody", "hana at the pool").status() == 401
  })
}
