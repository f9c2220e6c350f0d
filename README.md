# Relay Exchange Judge

This is an HTTP service, on Postgres, that rules on the exchanges of swimming relays. Judges at the poolside record when each swimmer touched the pad, when the next one left the block, and how each relay finished. The server says whether the next swimmer left early. Referees review the doubtful rulings, make each event final, and export its times and places for the scoreboard.

SPEC.md is the brief, and NOTES.md has the rules that must always hold and the smaller ones.

## Trying it
You need Stet, Postgres 14 or later, and curl 7.82 or later. In the project's folder, these commands build the server and run it on a development database, with hana as the head referee:

    stet build
    export HEAD_REFEREE=hana HEAD_REFEREE_PASSWORD='choose a long one'
    kit/bin/with-database tmp/main

Once it says that it's ready, run these in a second terminal, in the same folder. They take one relay from its entry to its final result, and expect a database that has no meets yet. Every time is a whole number of hundredths of a second.

    call() { curl -s -b tmp/cookies -c tmp/cookies "127.0.0.1:8080$@"; echo; }
    call /session --json '{"name": "hana", "password": "choose a long one"}'
    call /meets --json '{"name": "Winter Open", "tolerance": 3}'
    call /meets/1/relays --json '{"event": 1, "heat": 1, "lane": 4, "team": "Otters"}'
    call /relays/1/exchanges/1 -X PUT --json '{"touch": 2500, "departure": 2497}'
    call /relays/1/exchanges/2 -X PUT --json '{"touch": 5100, "departure": 5096}'
    call /relays/1/exchanges/3 -X PUT --json '{"departure": 7700}'
    call /relays/1/finish -X PUT --json '{"time": 10320}'
    call /exchanges/2/reviews --json '{"verdict": "legal", "reason": "Soft touch, seen on video"}'
    call /exchanges/3/reviews --json '{"verdict": "legal", "reason": "Seen by the lane judge"}'
    call /meets/1/events/1/final -X POST
    call /meets/1/events/1/results.csv

The first exchange is ruled `legal`, the second `early`, and the third, which has no touch, is `referred` to a referee. Hana finds the last two legal, so the last command prints this:

    place,heat,lane,team,time,result,early_exchanges,status
    1,1,4,Otters,10320,legal,,final

Referees can also review exchanges and make events final in a browser, at http://127.0.0.1:8080/review.

## How a result is decided
An exchange is ruled `early` if its touch minus its departure is more than the meet's tolerance, and is otherwise `legal`, however close it was. If either time is missing, or the pad failed, it's `referred` instead. A time of 0 is a real time, so when a timing system shows 0.00 for no reading, the tablet must leave that time out.

An exchange is *waiting* if it's referred or doubted and has no review, or if its pad has been reported failed after it was recorded and no review has followed. A waiting exchange counts as neither legal nor early. Any other counts as its latest review found, or else as it was ruled.

A relay's result is the first of these that fits:
1. It's `disqualified` if one of its exchanges counts as early.
2. It's `pending` if one is waiting.
3. It's `scratched` or `did_not_finish` if its finish says so.
4. It's `legal` if it has a time, and all of its exchanges are recorded and count as legal. The meet's export doesn't wait for the time.
5. Otherwise it's `pending`.

In an event's results, only legal relays show a time. They come first, by time, heat and lane, and the rest follow by heat and lane. No relay has a place while one is pending. After that, a legal relay's place is one more than the number of legal relays in any heat that were faster, so equal times share a place. An export shows things as they stand, and can change until its event is final.

## Running it at a pool
Set `DATABASE_URL`, `HOST`, `PORT` and `HOSTS` (the server's names), as well as the head referee's two settings. Sessions are cookies, so put the server behind a proxy that has TLS, and set `STET_BEHIND_PROXY=https`.

- **Monitoring.** `/healthz` doesn't look at the database. It says that all is well even while the database is down and nothing can be recorded.
- **Restoring a backup.** Mark the restored database as a copy before the server starts on it, or tablets that were signed out will work again. To do that, run `update public.st_origin set is_copy = true` in it. Officials who were removed after the backup come back either way, so remove them again.
- **Upgrading.** Stop every older build when you upgrade, and never run one on today's data. It would start, but it doesn't keep today's rules.

## Routes
The roles are `judge`, `referee` and `head_referee`, and each includes those before it.

| Route | Who | Body, or what it gives |
|-|-|-|
| `POST /session` | anyone | `name`, `password` |
| `GET /session`, `DELETE /session` | judge | Who is signed in; signs this tablet out |
| `POST /password` | judge | `old_password`, `new_password`. Signs out their other tablets |
| `POST /session/end-others` | head referee | `password`. Signs out every other tablet |
| `GET /officials`, `POST /officials`, `DELETE /officials/:name` | head referee | `name`, `role`, `password` |
| `POST /meets` | head referee | `name`, `tolerance` |
| `POST /meets/:id/relays` | referee | `event`, `heat`, `lane`, `team`, and `legs` if not 4 |
| `PATCH /relays/:id` | referee | One or more of `event`, `heat`, `lane`, `team` and `legs`. Corrects the entry, unless that would change a final event, or leave no room for a recorded exchange |
| `GET /meets`, `GET /meets/:id/relays` | judge | Lists them |
| `PUT /relays/:id/exchanges/:number` | judge | `touch` and `departure`, each left out if missing, and `pad_failed` if it did. Sending `pad_failed` for an exchange that's already recorded, with its times or without, holds it for a referee, and gets 202 |
| `GET /relays/:id/exchanges`, `GET /exchanges/:id` | judge | The readings, the original `ruling`, the `reviews`, any `doubt` or `pad_reported_by`, and the `standing` that counts now |
| `POST /exchanges/:id/doubt` | judge | `reason`. Holds the ruling for a referee |
| `GET /waiting`, `GET /review` | referee | What waits for a referee, as JSON or as a page |
| `POST /exchanges/:id/reviews` | referee | `verdict` (`legal` or `early`), `reason`, `reviews_seen` if it has reviews already, `doubt_seen` if the referee was shown its doubt, and `pad_report_seen` if they were shown that its pad was reported failed |
| `GET /meets/:id/results.csv` | referee | `event,heat,lane,team,result,early_exchanges` |
| `PUT /relays/:id/finish` | judge | `time`, or `no_time` (`scratched` or `did_not_finish`) |
| `POST /relays/:id/finish/corrections` | referee | `time` or `no_time`, `reason`, and `corrections_seen` if it has corrections already |
| `GET /relays/:id/finish` | judge | The `first` finish, its `corrections`, and the `current` one that counts. Each has `time` or `no_time`. The two above reply with this too |
| `GET /meets/:id/events/:event/results.csv` | referee | `place,heat,lane,team,time,result,early_exchanges,status` |
| `POST /meets/:id/events/:event/final` | referee | No body. Nothing in the event can change until it's reopened |
| `POST /meets/:id/events/:event/reopen` | head referee | `reason` |
| `GET /meets/:id/events/:event` | judge | Its `status` (`provisional` or `final`), and a `history` whose `action`s are `made_final` and `reopened`. The two above reply with this too |
| `GET /review/meets/:id`, `GET /review/meets/:id/events/:event` | referee | Pages: a meet's events, and an event's results with what keeps it from being final |
| `GET /healthz` | anyone | Whether the server is running |

A list has `items`, and a `next` to pass as `?after=` if there are more. A POST of a meet, a relay, a doubt, a review, a correction of a finish, a making final or a reopening can be retried safely under an `Idempotency-Key` header, and so can a PATCH of a relay.

## What's proved
`stet prove` shows that the following hold for all inputs. The proofs stop at the database, so where something is said to be saved, what's proved is what the code hands over to be saved.

- **Rulings and results** follow from the rows that were looked up, as "How a result is decided" says, and so do an event's order and places. Each relay appears once. A swimmer who waits for the touch is never ruled early, and leaving later never makes an exchange early. The meet's export relies on the database never storing an exchange twice.
- **A recording** is saved with the readings that were sent, the sender's name and the ruling that its meet's tolerance gives. Word of a failed pad is never accepted and then dropped. The only recording that changes a stored exchange is its first late pad report, which leaves it waiting and keeps its readings, its ruling and any earlier doubt.
- **A review or a corrected finish** is saved with the referee's name, and with the answer and the reason that they sent. A review that would settle a doubt or a late pad report is only saved if it says that its referee saw it. One that names an entry is only saved once its relay has been locked and found to match.
- **A corrected entry** changes the fields that were sent, and saves nothing else. It's only saved once the events that it leaves and joins have passed the check that they aren't final, and only if its legs have room for the relay's last recorded exchange.
- **Making an event final** saves nothing while a relay is pending, an exchange is waiting, or an early ruling has no review. So each team that's disqualified by then has an exchange that a referee found early.
- **Signing out the tablets** ends no session until the password that was sent has passed its check. It only reports success once the session library has signed out each of the other officials that it found.
- **Starting** appoints no head referee until the call that reserves a port has succeeded. That call does nothing if `STET_TAKE_OVER` is set.

The compiler also checks who may write. Code needs a referee to enter a relay, correct an entry or a finish, add a review or make an event final. It needs the head referee to add a meet, reopen an event or change the officials, apart from changing one's own password and appointing the head referee at startup. Only the function that checks what a referee has seen can add a review, only the one that checks that an event is ready can make it final, and only the two sign-in routes begin a session.

## What's checked as it runs
The database checks these on each write from any program, though not for rows that are older than the check. src/database.stet has them all.
- A ruling follows from its readings and its meet's tolerance, an exchange is between two of its relay's legs, a lane has one relay, and a review is by a current referee.
- A tolerance, a relay's meet, readings, rulings, doubts, late pad reports, reviews, finishes and an event's history can't be changed. Neither a relay nor anything that's recorded of it can be deleted.
- Nothing in a final event can change. In a race with the making final, this only stops a program whose transactions are serializable, as the server's are and psql's aren't.

On each request, the server checks that a review, a finish, a correction of one or a change to an event's status is in the caller's own name, and that whoever acts as the head referee still holds the post. A recording only gets 200 with the readings that it sent, and a finish only if it's the relay's first.

## What's only tested
`stet test --scripts` tests the rest, including these:
- **The database's part.** Lookups find the right rows, such as the latest verdict, a late pad report that no review has followed, a taken lane or whether an event is final. Saves store what they were given, for the right event, and a review or a corrected finish saves nothing more.
- **The replies.** Valid requests are accepted, and others get the right refusal. The lists, pages and exports show what was worked out, which is compared with a plain model after each of a generated series of actions.
- **The cards.** A card's form says that its referee saw just what the card showed, and its entry matches no other. A tablet's app is taken at its word, so it must be as careful.
- **Races.** The rules in NOTES.md hold when officials act at the same moment, and a request can be sent again after a lost reply.
- **Roles and sessions.** Every route is tried in each role, and nothing else shows that only a referee exports results. The sign-out checks the head referee's own password, ends their spare tablets' sessions and keeps the one in their hand. A start that can't listen changes no official, password or session.
- **Secrets.** No reply tells anyone else an official's password, or tells a stranger whether a name is an official's. How long a reply takes isn't compared.
- **Size.** A meet or an event of the largest size is exported, shown or made final in about a second.
