import keys { FakeKeys }
import server/scenarios
import ./scenes { sign_in, try_add_official, with_server }

with scenarios, Keys, KeyChecks = FakeKeys.with_keys([("DATABASE_URL", "".bytes)])

test "a name that a path can't hold is refused, since its official couldn't be removed" {
  with_server(() => {
    hana = sign_in("hana")
    for name in [".", "..", "a/../b"] {
      expect hana.delete("/officials/{name.percent_encode()}").status() == 400
      expect try_add_official(hana, name, "referee").status() == 400
    }
  })
}
