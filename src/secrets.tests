// Each test plays its scene twice, with one secret changed, and compares what others are sent.
import json
import keys { FakeKeys }
import server/scenarios { Reply, anonymous, as_user }
import server/two_worlds
import ./scenes { add_official, sign_in, try_add_official, try_sign_in, with_server }

with scenarios, Keys, KeyChecks = FakeKeys.with_keys([("DATABASE_URL", "".bytes)])

fn guess_password_of(name: Str) {
  expect try_sign_in(name, "a wrong guess").status() == 401
  form = "name={name}&password=a+wrong+guess"
  expect anonymous().post("/review/sign-in", form, :form).status() == 401
}

test "a stranger can't tell whether a name is an official's" {
  set_time_limit(10m)
  two_worlds.run(with_server, worlds => {
    hana = sign_in("hana")
    _ = worlds.secretly(
      owner: hana,
      outsiders: [anonymous()],
      () => try_add_official(hana, "jo", "judge"),
    )
    guess_password_of("jo")
  })
}

test "nobody else can tell which password an official chose" {
  set_time_limit(10m)
  two_worlds.run(with_server, worlds => {
    hana = sign_in("hana")
    jo = add_official(hana, "jo", "judge")
    _ = worlds.secretly_either(
      owner: jo,
      outsiders: [hana, anonymous()],
      () => jo.post("/password", change("jo at the pool", "known to jo alone")),
      () => jo.post("/password", change("jo at the pool", "another that jo thought of")),
    )
    guess_password_of("jo")
    _ = try_add_official(hana, "jo", "referee")

    // Jo can tell, since this only works in one world.
    _ = jo.post("/password", change("known to jo alone", "known to jo alone"))
  })
}

fn change(from: Str, to: Str) -> Text {
  json.object().put("old_password", from).put("new_password", to).finish()
}
