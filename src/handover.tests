// A start can name a new head referee, even while another copy of the server is serving.
import keys { FakeKeys }
import shlex
import sql
import tasks
import server/scenarios { BodyType, Reply, TestClient, as_user, run_command, start, wait }
import server/test_db
import ./scenes {
  Pool, add_official, is_saved, is_signed_in, sign_in, try_sign_in, with_pool, with_server,
}

with scenarios, Keys, KeyChecks = FakeKeys.with_keys([("DATABASE_URL", "".bytes)])

test "a restart keeps sessions, and new settings hand over the head referee's post" {
  with_server(() => {
    hana = sign_in("hana")
    ray = add_official(hana, "ray", "judge")
    start([])
    expect hana.get("/session").text_at("role") == "head_referee"

    start(["HEAD_REFEREE=Ray", "HEAD_REFEREE_PASSWORD=in charge from today"])
    expect hana.get("/session").text_at("role") == "referee"
    expect not is_signed_in(ray)
    ray_again = as_user("ray").with_login(try_sign_in("ray", "in charge from today"))
    expect ray_again.get("/session").text_at("role") == "head_referee"
  })
}

// Ray takes over from hana after her request has been let in, and before its body has arrived.
fn during_handover(pool: Pool, send: concurrent fn(TestClient) -> Reply) -> Reply {
  (reply, _) = tasks.all(
    () => send(pool.head.with_slow_body(2s)),
    () => {
      wait(1s)
      expect is_saved("update official set role = 'referee' where name = 'hana'")
      expect is_saved("update official set role = 'head_referee' where name = 'ray'")
    },
  )

  reply
}

fn saved_rows() -> List<List<Text?>> {
  test_db.rows("""
    select name || coalesce(password_hash, '') from official
    union all select name from meet order by 1
    """)
}

test "a former head referee's late request does nothing that takes the post" {
  (method, path, body, body_type) = each(
    ("DELETE", "/officials/ray", `{}`, BodyType.json),
    ("POST", "/officials", `{"name":"al","role":"referee","password":"al at the pool"}`, :json),
    ("POST", "/meets", `{"name":"Gala","tolerance":3}`, :json),
    ("POST", "/meets/1/events/1/reopen", `{"reason":"Protest upheld"}`, :json),
    ("POST", "/session/end-others", `{"password":"hana at the pool"}`, :json),
    ("POST", "/review/end-others", "password=hana+at+the+pool", :form),
  )

  with_pool(pool => {
    (spare, before) = (sign_in("hana"), saved_rows())
    expect during_handover(pool, hana => hana.call(method, path, body, body_type)).status() == 403
    expect saved_rows() == before and [spare, pool.referee, pool.judge].all(is_signed_in)
  })
}

test "her late request still does what any referee may" {
  with_pool(pool => {
    expect during_handover(pool, hana => pool.try_enter(by: hana)).status() == 201
  })
}

// ## A start that can't listen

fn naming(name: Str) -> List<Text> {
  ["HEAD_REFEREE={name}", "HEAD_REFEREE_PASSWORD={scenes.password_of(name)}"]
}

fn role_of(tablet: TestClient) -> Text { tablet.get("/session").text_at("role") }

test "a second copy on the same port doesn't bring back a head referee who was removed" {
  with_server(() => {
    start(naming("ida"))
    ida = sign_in("ida")
    expect ida.delete("/officials/hana").status() == 204

    second = run_command(shlex.join(naming("hana")))
    expect second.exit_code == 1 and second.stderr.contains("in use")
    expect role_of(ida) == "head_referee"
    expect try_sign_in("hana", "hana at the pool").status() == 401

    start(naming("hana"))
    expect role_of(sign_in("hana")) == "head_referee" and role_of(ida) == "referee"
  })
}

test "a start that doesn't serve changes no official, password or session, whoever it names" {
  // The first has the port that's in use, and the second would send cookies without TLS.
  mistake = each("", "PORT=8095 HOST=192.0.2.1", "PORT=8095 STET_BEHIND_PROXY=maybe")
  with_pool(pool => {
    rows: Sql = "select o::text from official o order by name"
    before = test_db.rows(rows)
    for name in ["hana", "ray", "ida"] {
      settings = "{mistake} HEAD_REFEREE={name} HEAD_REFEREE_PASSWORD='in charge from today'"
      expect run_command(settings).exit_code != 0
      expect test_db.rows(rows) == before
      expect [pool.head, pool.referee, pool.judge].all(is_signed_in)
    }
  })
}
