# Relay Exchange Judge

An HTTP service, on Postgres, that rules on the exchanges of swimming relays. Officials record each touch and departure in integer hundredths of a second. Referees review the doubtful ones, and export the results for the scoreboard. SPEC.md is the brief, and NOTES.md has the open questions and the smaller rules.

## Running it
Postgres 14 or later has to be installed. This builds the server, and runs it on a development database:

    stet build
    export HEAD_REFEREE=hana HEAD_REFEREE_PASSWORD='choose a long one'
    kit/bin/with-database tmp/main

Referees open http://127.0.0.1:8080/review. A tablet's app uses JSON, with a session cookie:

    call() { curl -s -b tmp/cookies -c tmp/cookies "127.0.0.1:8080$@"; echo; }
    call /session --json '{"name": "hana", "password": "choose a long one"}'
    call /officials --json '{"name": "jo", "role": "judge", "password": "lane four at noon"}'
    call /meets --json '{"name": "Winter Open", "tolerance": 3}'
    call /meets/1/relays --json '{"event": 1, "heat": 1, "lane": 4, "team": "Otters"}'
    call /relays/1/exchanges/1 -X PUT --json '{"touch": 2500, "departure": 2497}'   # legal
    call /relays/1/exchanges/2 -X PUT --json '{"touch": 5100, "departure": 5096}'   # early
    call /relays/1/exchanges/3 -X PUT --json '{"departure": 7700}'                  # referred
    call /exchanges/2/reviews --json '{"verdict": "legal", "reason": "Soft touch, seen on video"}'
    call /exchanges/3/reviews --json '{"verdict": "legal", "reason": "Seen by the lane judge"}'
    call /meets/1/results.csv                                                       # 1,1,4,Otters,legal,
    call /session/end-others --json '{"password": "choose a long one"}'

At a pool, set `DATABASE_URL`, `HOST`, `PORT` and `HOSTS` (the server's names). Sessions are cookies, so put it behind a proxy that has TLS, and set `STET_BEHIND_PROXY=https`.

## Routes
The roles are `judge`, `referee` and `head_referee`, and each includes those before it.

| Route | Who | Body, or what it gives |
|-|-|-|
| `POST /session` | anyone | `name`, `password` |
| `GET /session`, `DELETE /session` | judge | Who is signed in; signs this tablet out |
| `POST /password` | judge | `old_password`, `new_password` |
| `POST /session/end-others` | head referee | `password`. Signs out every other tablet |
| `GET /officials`, `POST /officials`, `DELETE /officials/:name` | head referee | `name`, `role`, `password` |
| `POST /meets` | head referee | `name`, `tolerance` |
| `POST /meets/:id/relays` | referee | `event`, `heat`, `lane`, `team`, and `legs` if not 4 |
| `GET /meets`, `GET /meets/:id/relays` | judge | Lists them |
| `PUT /relays/:id/exchanges/:number` | judge | `touch` and `departure`, each left out if missing, and `pad_failed` if it did |
| `GET /relays/:id/exchanges`, `GET /exchanges/:id` | judge | The readings, the original `ruling`, the `reviews`, and the `standing` that counts now |
| `POST /exchanges/:id/doubt` | judge | `reason`. Holds the ruling for a referee |
| `GET /waiting`, `GET /review` | referee | What waits for a referee, as JSON or as a page |
| `POST /exchanges/:id/reviews` | referee | `verdict` (`legal` or `early`), `reason`, and `reviews_seen` if it has reviews already |
| `GET /meets/:id/results.csv` | referee | `event,heat,lane,team,result,early_exchanges` |
| `GET /healthz` | anyone | Whether it's up |

A list has `items`, and a `next` to pass as `?after=` if there are more. A POST of a meet, a relay, a doubt or a review can be retried safely under an `Idempotency-Key` header.

## What's proved, and what isn't
**Proved** for all inputs, about the functions in src/rulings.stet:
- With two good readings, an exchange is ruled early exactly when touch minus departure exceeds the tolerance, and is otherwise legal. A swimmer who waits for the touch is never ruled early, and leaving later never makes an exchange early.
- A missing time or a failed pad is always referred, and nothing else is.
- A referee's verdict decides an exchange. Without one, a referred or doubted exchange counts as neither legal nor early, and any other counts as it was ruled.
- A relay is disqualified exactly when one of its exchanges counts as early, and cleared exactly when all of them count as legal.

**Checked by the database on every write:** a meet's tolerance, an exchange's readings and ruling, and each review with its referee and reason can't be changed. No exchange or review can be deleted. A missing or failed reading can only be stored as referred.

**Only tested:** that the routes give those functions the right tolerance, readings, latest review and exchanges, and store and show their answers. So are the roles, signing in and out, the list of what's waiting, the page and the CSV. The tests include officials acting at the same moment, lost replies, crashes, and a meet of the largest size, which exports in about a second.
