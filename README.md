# Relay Exchange Judge

An HTTP service, on Postgres, that rules on the exchanges of swimming relays. Officials record each touch and departure, and each finish, in integer hundredths of a second. Referees review the doubtful ones, make each event final, and export its times and places for the scoreboard. SPEC.md is the brief, and NOTES.md has the smaller rules.

## Running it
Postgres 14 or later has to be installed. This builds the server, and runs it on a development database:

    stet build
    export HEAD_REFEREE=hana HEAD_REFEREE_PASSWORD='choose a long one'
    kit/bin/with-database tmp/main

Referees open http://127.0.0.1:8080/review, which leads to a page for each event. A tablet's app uses JSON, with a session cookie:

    call() { curl -s -b tmp/cookies -c tmp/cookies "127.0.0.1:8080$@"; echo; }
    call /session --json '{"name": "hana", "password": "choose a long one"}'
    call /officials --json '{"name": "jo", "role": "judge", "password": "lane four at noon"}'
    call /meets --json '{"name": "Winter Open", "tolerance": 3}'
    call /meets/1/relays --json '{"event": 1, "heat": 1, "lane": 4, "team": "Otters"}'
    call /relays/1/exchanges/1 -X PUT --json '{"touch": 2500, "departure": 2497}'   # legal
    call /relays/1/exchanges/2 -X PUT --json '{"touch": 5100, "departure": 5096}'   # early
    call /relays/1/exchanges/3 -X PUT --json '{"departure": 7700}'                  # referred
    call /exchanges/2/reviews --json '{"verdict": "legal", "reason": "Soft touch, seen on video"}'
    call /exchanges/3/reviews --json '{"verdict": "legal", "reason": "Seen by the lane judge"}'
    call /meets/1/results.csv                                                       # 1,1,4,Otters,legal,
    call /relays/1/finish -X PUT --json '{"time": 10320}'
    call /meets/1/events/1/final -X POST
    call /meets/1/events/1/results.csv                                              # 1,1,4,Otters,10320,legal,,final
    call /session/end-others --json '{"password": "choose a long one"}'

A time of 0 is a real time. So when its timing system shows 0.00 for no reading, a tablet must leave that time out. Otherwise a dead pad is ruled legal, and a dead block can disqualify the team.

At a pool, set `DATABASE_URL`, `HOST`, `PORT` and `HOSTS` (the server's names). Sessions are cookies, so put it behind a proxy that has TLS, and set `STET_BEHIND_PROXY=https`.

## Routes
The roles are `judge`, `referee` and `head_referee`, and each includes those before it.

| Route | Who | Body, or what it gives |
|-|-|-|
| `POST /session` | anyone | `name`, `password` |
| `GET /session`, `DELETE /session` | judge | Who is signed in; signs this tablet out |
| `POST /password` | judge | `old_password`, `new_password`. Signs out their other tablets |
| `POST /session/end-others` | head referee | `password`. Signs out every other tablet |
| `GET /officials`, `POST /officials`, `DELETE /officials/:name` | head referee | `name`, `role`, `password` |
| `POST /meets` | head referee | `name`, `tolerance` |
| `POST /meets/:id/relays` | referee | `event`, `heat`, `lane`, `team`, and `legs` if not 4 |
| `PATCH /relays/:id` | referee | One or more of `event`, `heat`, `lane`, `team` and `legs`. Corrects the entry, unless that would change a final event, or leave no room for a recorded exchange |
| `GET /meets`, `GET /meets/:id/relays` | judge | Lists them |
| `PUT /relays/:id/exchanges/:number` | judge | `touch` and `departure`, each left out if missing, and `pad_failed` if it did. Sending `pad_failed` for an exchange that's already recorded, with its times or without, holds it for a referee, and gets 202 |
| `GET /relays/:id/exchanges`, `GET /exchanges/:id` | judge | The readings, the original `ruling`, the `reviews`, any `doubt` or `pad_reported_by`, and the `standing` that counts now |
| `POST /exchanges/:id/doubt` | judge | `reason`. Holds the ruling for a referee |
| `GET /waiting`, `GET /review` | referee | What waits for a referee, as JSON or as a page |
| `POST /exchanges/:id/reviews` | referee | `verdict` (`legal` or `early`), `reason`, `reviews_seen` if it has reviews already, `doubt_seen` if the referee was shown its doubt, and `pad_report_seen` if they were shown that its pad was reported failed |
| `GET /meets/:id/results.csv` | referee | `event,heat,lane,team,result,early_exchanges` |
| `PUT /relays/:id/finish` | judge | `time`, or `no_time` (`scratched` or `did_not_finish`) |
| `POST /relays/:id/finish/corrections` | referee | `time` or `no_time`, `reason`, and `corrections_seen` if it has corrections already |
| `GET /relays/:id/finish` | judge | The `first` finish, its `corrections`, and the `current` one that counts. Each has `time` or `no_time`. The two above reply with this too |
| `GET /meets/:id/events/:event/results.csv` | referee | `place,heat,lane,team,time,result,early_exchanges,status` |
| `POST /meets/:id/events/:event/final` | referee | No body. Nothing in the event can change until it's reopened |
| `POST /meets/:id/events/:event/reopen` | head referee | `reason` |
| `GET /meets/:id/events/:event` | judge | Its `status` (`provisional` or `final`), and a `history` whose `action`s are `made_final` and `reopened`. The two above reply with this too |
| `GET /review/meets/:id`, `GET /review/meets/:id/events/:event` | referee | Pages: a meet's events, and an event's results with what keeps it from being final |
| `GET /healthz` | anyone | Whether it's up |

A list has `items`, and a `next` to pass as `?after=` if there are more. A POST of a meet, a relay, a doubt, a review, a correction, a making final or a reopening can be retried safely under an `Idempotency-Key` header, and so can a PATCH of a relay.

## What's proved, and what isn't
The proofs stop at the database. Where a rule below says that something is saved, what's proved is what the code hands over to be saved. These are only tested, or checked at run time, for all of the rules:
- that a lookup finds the right rows, such as a meet's tolerance, the latest verdict or the current finish, and that a save stores what it was given
- that no other request comes between a lookup and a save
- that a valid request is accepted, and which status a reply has
- that a page passes on what its form says, and that the pages and CSV files show the results that were worked out

### Proved, for all inputs
**The rules** (src/rulings.stet, src/outcomes.stet)
- With two good readings, an exchange is ruled early exactly when touch minus departure exceeds the tolerance, and is otherwise legal. A swimmer who waits for the touch is never ruled early, and leaving later never makes an exchange early.
- First readings with a missing time or a failed pad are always referred, and nothing else is.
- A second recording is a *late pad report* exactly when it repeats the first and adds `pad_failed`. It may leave out either time, or both.
- An exchange is *waiting*, and counts as neither legal nor early, from a late pad report until its next review. So is a referred or doubted one that has no review. Any other counts as its referee found, or else as it was ruled. That the lists and the exports find such a report is only tested.
- A relay is disqualified exactly when one of its exchanges counts as early.

**Correcting an entry** (src/entries.stet)
- An accepted correction changes the fields that were sent, keeps the rest, and replies with the corrected relay. It saves nothing but that relay's entry.
- Nothing is saved until both the relay's event and the one that it joins have passed the check that they aren't final. That check itself, and the one for a taken lane, are only tested.
- Fewer legs are only saved if they have room for the relay's last recorded exchange.

**Recording** (src/exchanges.stet)
- An exchange is saved with the readings that were sent, the sender's name, and the ruling that its meet's tolerance gives.
- Word of a failed pad is never accepted and then dropped: the exchange has `pad_failed`, or has a late pad report already, or is saved with this one. That a report is always accepted until its event is final is only tested.
- The only recording that changes a stored exchange is its first late pad report. That's saved in the sender's name, and leaves the exchange waiting, whatever doubt or reviews it has. Its readings, its ruling and an earlier doubt stay as they were.

**Reviewing, and correcting a finish** (src/reviews.stet, src/finishes.stet)
- An accepted review is saved for that exchange, with the referee's name and the verdict and reason that they sent.
- An accepted correction is saved for that relay, with the referee's name and the finish and reason that they sent.
- That these two save nothing else isn't proved.
- The first review of a doubted exchange is never saved without `doubt_seen`, nor the first after any other late pad report without `pad_report_seen`. That a card only sends these for what it showed is only tested. A tablet's app is taken at its word, so it must do the same.
- A review that says which entry was seen is only saved once that exchange's relay has been locked, and found to match. That each page's decision says so, and that no other entry matches, are only tested.

**The meet's export** (src/scoreboard.stet)
- Each relay gets one row, with its event, heat, lane and team. Its result is the first of these that fits:
  1. `disqualified`, if one of its exchanges counts as early
  2. `pending`, if one is waiting
  3. `scratched` or `did_not_finish`, if its finish says so
  4. `legal`, if all of its exchanges are recorded and count as legal
  5. `pending` otherwise
- `early_exchanges` has the numbers of just the early ones, in order.
- This assumes that no exchange is stored twice, which the database checks.

**An event's results** (src/placings.stet, src/final_results.stet)
- Each relay gets one line. Its result is as in the meet's export, except that it stays `pending`, and not `legal`, until it has a time.
- Only legal relays show a time. They come first, by time, heat and lane, and the rest follow by heat and lane.
- No relay has a place while one is pending. Otherwise a legal relay's place is one more than the number of legal relays that were faster. Only a legal relay has a place, and never behind a slower one.
- An event is *settled* exactly when no relay is pending, no exchange is waiting, and each that was ruled early has a review. In a settled event, every disqualified relay has an exchange that a referee found early.
- A request to make an event final saves nothing until that event is found to be settled. That what it then saves is for the same event is only tested.

**Signing out the tablets** (src/sessions.stet)
- No tablet is signed out until the password that was sent has passed its check. Finding the head referee's own password to check it against is only tested.
- It only reports success once the session library has said that each of the other officials that it found is signed out.
- That the head referee's spare tablets are signed out, that the one in their hand stays in, and that an ended session stops working are only tested.

**Starting** (src/main.stet)
- The head referee isn't appointed until the call that reserves a port has succeeded. That this is the server's port, and that nothing else then stops the start, are only tested. The call does nothing if `STET_TAKE_OVER` is set.

### Checked by the compiler
- A statement can only add or change an entry, add a review or a correction, or make an event final, if its code was given a referee. It can only add a meet or an official, or reopen an event, if it was given the head referee. The exceptions are changing one's own password, and appointing the head referee at startup.
- Only the one function that checks what its referee has seen can add a review.
- Only the one function that checks that an event is settled can make it final.
- Only the two sign-in routes begin a session, and only they use a name's limited attempts to sign in.

### Checked at run time
**By the database, on each write from any program** (src/database.stet). A rule that was added later doesn't go back over the rows that were already there.
- An exchange's ruling is the one that its readings and its meet's tolerance give, so a missing or failed reading can only be stored as referred. Its number is one that its relay has, even once the legs are corrected, and isn't used twice.
- A meet's tolerance, a relay's id and meet, an exchange's readings and ruling, a doubt, a late pad report, and a review with its referee and reason can't be changed. No relay, exchange, doubt or review can be deleted.
- No two of a meet's relays have the same event, heat and lane.
- A review is in the name of someone who is a referee at that time, and is next in line for its exchange. A doubt can't come after a review.
- A relay has one first finish. It and each correction have exactly one of a time above 0 and `no_time`, and can't be changed or deleted. A correction has a reason, and is next in line.
- An event's history takes turns between making final and reopening, each reopening has a reason, and none of it can be changed or deleted.
- A final event takes no relay, exchange, doubt, review, finish or correction. A copy of an older build gets 500 for one. Its entries can't be changed, and no relay can be moved in or out. If the write races the making final, this only stops a program whose transactions are serializable, as the server's are and psql's aren't.

**By the server, on each request**
- No time or tolerance is written with a decimal point, whichever route reads it (src/hundredths.stet).
- A reason has a visible character. The database only checks that it isn't empty, and not for a doubt.
- A review, a finish, a correction, a making final or a reopening is saved in the caller's own name, whichever route saves it.
- Whoever adds a meet, adds or removes an official, reopens an event, or signs out the tablets still holds the head referee's post in that transaction.
- A recording only gets 200 with the readings that it sent, and a finish only if it's the relay's first.

### Only tested
- **What's shown.** After each of a generated series of recordings, late pad reports, doubts, reviews, finishes, corrections of finishes and entries, makings final and reopenings, some from pages that were left open, every exchange's report, the waiting list, the pages and both exports are compared with a plain model (src/model.tests). Every page of the waiting list leads to all that's waiting.
- **Late reports.** When a doubt races a review that hasn't seen it, only one side is accepted. When a late pad report does, the report is accepted, and the exchange is left waiting. A report can be sent again after a lost reply, and one that an older build saved still counts (src/late_reports.tests, src/reviews.tests).
- **Corrected entries.** A relay's exchanges, doubts, reviews and finish read the same afterward. When relays race for a lane, one gets it and the others get `lane_taken`. Corrections of different fields, and recordings, that come at once are all saved. When fewer legs race an exchange that needs more, only one is saved. A card that was left open can't decide for another entry, even if the correction races it (src/entries.tests, and on the built server in test/races.py).
- **Final results.** Each kind of change gets `event_final` in a final event, and a repeat still succeeds. When one races the making final, it's either refused, or is saved first and then counts, so a final export never changes (src/finality.tests, and on the built server in test/races.py).
- **Roles.** Every route is tried as each role, but for the three that sign tablets out, which have scenes of their own. That only a referee exports results rests on these tests.
- **Signing in and out.** At each point of the head referee's sign-out, an official records, signs in, changes a password, or is removed and added again (src/sign_out_races.tests). The sign-out and a change of password are also run under crashes and lost replies. Other people's wrong passwords don't hold up the sign-out, and any official who can be added can be removed.
- **Starting.** A start that stops because its port is in use, or because it would send cookies without TLS, changes no official, password or session (src/handover.tests).
- **Secrets.** No reply tells anyone else which password an official chose, or tells a stranger whether a name is an official's (src/secrets.tests). How long a reply takes isn't compared.
- **Load.** Officials act at the same moment, and a meet or an event of the largest size exports in about a second. Showing that event's page, or making it final, takes about as long.
