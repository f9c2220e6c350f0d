import keys { FakeKeys }
import server/scenarios { TestClient, as_user }
import ./scenes { is_signed_in, password_of, sign_in, try_add_official, try_sign_in, with_server }

with scenarios, Keys, KeyChecks = FakeKeys.with_keys([("DATABASE_URL", "".bytes)])

test "only the head referee adds officials, each under a name of their own" {
  with_server(() => {
    hana = sign_in("hana")
    ray = scenes.add_official(hana, "ray", "referee")
    expect try_add_official(ray, "jo", "judge").status() == 403
    expect try_add_official(hana, "RAY", "judge").status() == 409
    expect try_add_official(hana, "hana", "judge").status() == 409
    expect try_add_official(hana, "jo", "head_referee").status() == 400
    expect try_add_official(hana, " ", "judge").status() == 400
    expect hana.post("/officials", `{"name":"jo","role":"judge","password":"jo"}`).status() == 400
    expect hana.get("/officials").json_at("items")
      == `[{"name":"hana","role":"head_referee"},{"name":"ray","role":"referee"}]`
  })
}

test "a removed official is signed out, and stays so if they're added again" {
  with_server(() => {
    hana = sign_in("hana")
    (ray, spare) = (scenes.add_official(hana, "ray", "referee"), sign_in("ray"))
    expect ray.delete("/officials/hana").status() == 403
    expect hana.delete("/officials/hana").status() == 409
    expect hana.delete("/officials/Ray").status() == 204
    expect hana.delete("/officials/ray").status() == 404
    expect not is_signed_in(ray) and try_sign_in("ray", "ray at the pool").status() == 401

    expect scenes.add_official(hana, "ray", "judge").get("/session").text_at("role") == "judge"
    expect not is_signed_in(spare)
  })
}

// ## Names

test "a name that a path can't hold is refused, since its official couldn't be removed" {
  with_server(() => {
    hana = sign_in("hana")
    for name in [".", "..", "a/../b"] {
      expect hana.delete("/officials/{name.percent_encode()}").status() == 400
      expect try_add_official(hana, name, "referee").status() == 400
    }
  })
}

// Returns whether the name was accepted.
fn add_and_remove(head: TestClient, name: Str) -> Bool {
  added = try_add_official(head, name, "referee")
  if added.status() == 400 { return false }

  tablet = as_user("new").with_login(try_sign_in(name, password_of(name)))
  expect head.delete("/officials/{added.text_at("name").percent_encode()}").status() == 204
  expect not is_signed_in(tablet)
  true
}

test "any official who can be added can sign in, and be removed by their listed name" {
  set_time_limit(120s)
  pieces: List<Text> = ["", ".", "/", "\\", ";", "%2e", " ", "İ"]
  first = each(pieces)
  with_server(() => {
    hana = sign_in("hana")
    for second in pieces {
      for third in pieces { _ = add_and_remove(hana, "{first}{second}{third}") }
    }
  })
}

test "names with dots and other punctuation are accepted" {
  with_server(() => {
    hana = sign_in("hana")
    for name in ["J. R. O'Neil Jr.", "Ann/Bo", "lane 4; turn", "...", "#1?", "Straße"] {
      expect add_and_remove(hana, name)
    }
  })
}
