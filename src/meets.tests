import keys { FakeKeys }
import server/scenarios
import ./scenes { breaks, is_saved, with_pool }

with scenarios, Keys, KeyChecks = FakeKeys.with_keys([("DATABASE_URL", "".bytes)])

test "the head referee states a meet's tolerance, in whole hundredths" {
  with_pool(pool => {
    expect pool.judge.get("/meets").int_at("items.0.tolerance") == 3
    expect pool.referee.post("/meets", `{"name":"Gala","tolerance":3}`).status() == 403
    for body in [
      `{"name":"Gala"}`,
      `{"name":"Gala","tolerance":-1}`,
      `{"name":"Gala","tolerance":0.03}`,
      `{"name":" ","tolerance":3}`,
      `{"name":"\u200b","tolerance":3}`,
    ] {
      expect pool.head.post("/meets", body).status() == 400
    }

    expect breaks("tolerance_is_fixed", "update meet set tolerance = 4")
    expect is_saved("update meet set name = 'Gala'")
  })
}
