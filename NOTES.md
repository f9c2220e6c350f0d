# Notes

## Open questions about the spec
None.

## Rules that must always hold
1. An exchange is ruled early exactly when touch minus departure is more than the meet's tolerance. A difference equal to the tolerance is legal.
2. A missing or failed pad reading never produces an early ruling. It goes to a referee.
3. An overruled ruling keeps the original ruling, the official who changed it and the reason.
4. Only a referee overrules a ruling, corrects a finish or an entry, exports results or makes an event final. Only the head referee reopens one.
5. The scoreboard never disqualifies or clears a team on an exchange that's unrecorded or still waiting for a referee.
6. Once the head referee has signed out the tablets, only the one that they used still works.
7. A doubt that was accepted is never settled by a review whose referee hadn't seen it, however the two are timed.
8. Until its event is final, a late pad report always reaches a referee. That exchange then neither disqualifies nor clears its team until a review that has seen the report, however they're timed.
9. The first readings and their ruling never change.
10. While an event is final, its export never changes, however requests are timed.
11. Only a legal relay has a place, and never behind a slower one.
12. A corrected finish keeps the original, who changed it and why.
13. An event isn't made final while a relay is pending, an exchange is waiting, or an exchange that was ruled early has no review.
14. Correcting an entry never loses or alters that relay's readings, rulings, doubts, reviews or finish.
15. A lane in a heat never has two relays, however requests are timed.
16. A decision from a page never lands on an entry other than the one that its card showed.
17. No relay has an exchange beyond its legs, however requests are timed.

## Other rules
**Entries**
- A referee may correct a relay's event, heat, lane, team and legs, even after it has swum, and the old values aren't kept. A field that's null counts as left out, and at least one is needed. Its meet can't be changed, and it can't be deleted.
- A correction gets 409 `lane_taken` if another of the meet's relays is there, even one that's scratched. So two relays swap lanes by way of a free one.
- A correction gets 409 `exchange_recorded`, after any other refusal, if the relay has a recorded exchange that its new legs have no room for. An exchange can't be deleted, so one that was recorded by mistake keeps that leg. Results follow the corrected number.
- Because of rule 10, an entry in a final event can't be corrected, and no relay can be moved into one. Both get 409 `event_final` until the head referee reopens it. Sending the values that the relay already has still gets 200.
- Corrections of one relay's different fields all count, and of the same field the latest does.

**Exchanges**
- Exchange 1 is from leg 1 to leg 2. Its two times come from one clock, which may start anywhere. Times and tolerances are from 0 to fifteen digits.
- A touch, a departure, a finish or a tolerance that's written with a decimal point gets 400, even `2500.0`, and the refusal names the field. Other numbers, such as a lane, may still end in `.0`.
- A time of 0 is a real time, and not a missing or failed reading.
- A missing block reading goes to a referee, as a missing pad reading does.
- Doubtful means referred, doubted by an official, or held by a late pad report. A close margin isn't doubtful by itself.
- A referee may find an exchange early after a failed pad, with a reason. Its own ruling stays `referred`, or stays as it first was if the failure came in a late pad report.
- An exchange is recorded once. The same readings may be sent again, and different ones get 409 `already_recorded`, unless they're a late pad report. A reply of 200 only ever carries the readings that were sent. The cure for a mistyped time is to doubt the ruling, so that a referee decides it.
- A recording is a *late pad report* when the exchange was recorded without `pad_failed`, and the new one has `pad_failed` true. It may leave out either time or both, and a time that it gives must be the recorded one. It gets 202 with the exchange as it's now stored, which names the first sender in `pad_reported_by`. A repeat, by anyone, changes nothing, even after a review.
- With no earlier doubt or review, the report doubts the exchange in the sender's name, with the reason "The pad was reported failed.". Otherwise the doubt and the reviews are kept, and the exchange is waiting until its next review.
- A doubt that an official writes in those same words isn't a report. But one that was saved before exchanges had `pad_reported_by` counts as one, since the two were stored alike.
- An exchange can be doubted once, and not after a review. A doubt can't be withdrawn. A referee may review any exchange until its event is final, and the latest review counts. Upholding a ruling needs a reason too.
- A review gets 409 `already_reviewed` if its `reviews_seen` is wrong, as when the exchange has gained one since the referee looked at it. It may also get 409 if its referee is removed at that moment.
- If `reviews_seen` is right, the first review of a doubted exchange gets 409 `doubt_not_seen` unless it has `doubt_seen` true, and the exchange goes on waiting. Left out, `doubt_seen` is false, and for any other review it makes no difference.
- The first review after a late pad report that didn't become the doubt gets 409 `pad_report_not_seen` unless it has `pad_report_seen` true. That check comes last. Left out, the field is false, and for any other review it makes no difference.
- A card, on either page, shows its exchange's doubt, reviews and late pad report, and a decision from it has seen just those. If one has come in since, the refusal says so, and links to the list's first page, or to the event's page if it was made there.
- A decision from either page gets 409, with the same link, if the relay's event, heat, lane or team isn't what its card showed, or if its form doesn't say, as an older build's doesn't. Only the check for a late pad report comes after that one. An entry that was changed and changed back still matches. A review that's sent as JSON doesn't say which entry was seen.
- The referees' page shows only what's waiting, 50 at a time, and links to the results and the events of the ten newest meets. An early ruling that has no review is decided on its event's page. Other rulings are overruled through the JSON route.

**Finishes**
- A finish has exactly one of `time`, in hundredths since the start, and `no_time`. Unlike an exchange's times, its time can't be 0. A field that's null counts as left out.
- A finish is recorded once. The first may be sent again, even after a correction. Any other gets 409 `already_recorded`, even if it's what a correction says.
- A correction gets 409 `already_corrected` if its `corrections_seen` is wrong, and the latest counts. It may repeat the current finish. With no finish it gets 404, even in a final event.

**Events**
- Final results are those of an event that a referee has made final. An event is the relays of one meet that have its number, and with none it gets 404. Its history stays with the number, so it doesn't follow a relay that's moved, and it shows again if an emptied event gets a relay.
- A relay's result is the first that fits: `disqualified` if an exchange counts as early, `pending` if one is waiting, `scratched` or `did_not_finish` if its finish says so, `legal` if it has a time and all its exchanges are recorded and count as legal, and otherwise `pending`.
- Only legal relays show a time. They come first, by time, heat and lane, and the rest follow by heat and lane. Places run across all heats, and equal times share one: 1, 1, 3. No relay has a place while any in its event is pending.
- An early ruling that has no review disqualifies its relay, and isn't on the waiting list, but making the event final gets 409 `not_settled`. A relay that's disqualified needs no finish, and one that's disqualified or has `no_time` needn't have all its exchanges recorded.
- While an event is final, each entry, recording, late pad report, doubt, review, finish or correction of a finish or an entry in it gets 409 `event_final`, ahead of any other 409, but after a 400, a 403 or a 404. A repeat that would succeed and change nothing still succeeds.
- Making an event final doesn't say what the referee had seen. It takes the results as they stand, even if a colleague changed them after the referee looked.
- Making a final event final changes nothing, and adds nothing to its history. Reopening one that isn't final gets 409 `not_final`.
- A decision from an event's page gets 404 if its relay has since been moved to another event, and the exchange stays undecided.
- An event's page names all that keeps it from being final, and only offers to make it final once nothing does. It has forms for 500 exchanges at a time, and links to the rest. A time always has its minutes, as in 0:59.20 or 61:40.00.

**Meets and results**
- A meet's tolerance can't be edited. A relay that never swims is `pending` until it's recorded as scratched.
- One exchange that counts as early disqualifies a relay, even while its others are unrecorded or waiting.
- The meet's export says `scratched` or `did_not_finish` where the event's does. Otherwise it goes by the exchanges alone, so it can say `legal` of a relay that has no finish.
- An export shows things as they stand, so until an event is final, a later doubt, review or correction changes the next one.
- The CSV is for a program, and has teams' names unaltered. A spreadsheet would run one that starts with `=`.
- A meet has up to 10,000 relays, each of 2 to 20 legs. Events, heats and lanes are numbers from 0 to 99,999. A name has up to 100 characters, and a reason up to 1,000. A reason, or the name of a meet or a team, needs at least one visible character.

**Officials**
- They're one crew. Each can see and record at every meet, and the head referee's sign-out covers all of their tablets.
- There's one head referee, whose name and password are set from the settings at each start that serves, and can't be changed by a route. A start that can't listen changes no official, password or session, and a request that comes during a start waits for it. The exception is a start with `STET_TAKE_OVER` set, which expects the port to be in use, and so can't reserve it first. Naming someone else makes the former one a referee, even for a request of theirs that's on its way.
- Signing out the other tablets takes the head referee's password, so that whoever finds their spare tablet can't use it. If it fails, some may still be signed in, so ask again. Officials can sign back in afterward, and one who signs in while it runs may stay in.
- After ten wrong passwords, the sign-out allows one try every 30 seconds. Wrong sign-ins don't count toward those. Whoever has the head referee's spare tablet can hold it up by guessing, until the server is started with a new HEAD_REFEREE_PASSWORD, which signs that tablet out.
- The tablet on which a password is changed keeps its session, and gets no new cookie. So a copy of that cookie works until the tablet is signed out.
- The head referee chooses an official's first password, and could act in their name until they change it. A forgotten password or a wrong role is mended by removing the official and adding them again.
- A removed official's name stays on what they recorded and reviewed, so don't give it to another person.
- Names ignore case and the spaces around them. One can't be `.` or `..`, or have either as a part between slashes or semicolons. A password has at least 8 characters, and isn't a common one.
- Wrong sign-ins for a name slow down its real official's too, if they share an address, as on a pool's network.
- A session ends after 12 idle hours or 30 days. An official's 21st tablet signs out their least recently used one.
