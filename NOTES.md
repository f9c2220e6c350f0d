# Notes

## Open questions about the spec
None.

## Rules that must always hold
Each holds however requests are timed.
1. An exchange is ruled early exactly when touch minus departure is more than the meet's tolerance. A difference equal to the tolerance is legal.
2. A missing or failed pad reading never produces an early ruling. It goes to a referee.
3. What was recorded is kept. An exchange's first readings and their ruling never change. An overruled ruling or a corrected finish keeps the original, who changed it and why. Correcting an entry never loses or alters that relay's readings, rulings, doubts, reviews or finish.
4. Only a referee overrules a ruling, corrects a finish or an entry, exports results or makes an event final. Only the head referee reopens one.
5. The scoreboard never disqualifies or clears a team on an exchange that's unrecorded or still waiting for a referee.
6. Until its event is final, a late pad report always reaches a referee, and its exchange waits for their review.
7. A review never settles a doubt or a late pad report that its referee hadn't seen, and a decision from a page never lands on an entry other than the one that its card showed.
8. An event isn't made final while a relay is pending, an exchange is waiting, or an exchange that was ruled early has no review. While it's final, its export never changes.
9. Only a legal relay has a place, and never behind a slower one.
10. A lane in a heat never has two relays, and no relay has an exchange beyond its legs.
11. Once the head referee has signed out the tablets, only the one that they used still works.

## Other rules
These are the ones that neither SPEC.md nor README.md gives.

**Numbers and text**
- Times and tolerances are from 0 to fifteen digits, except that a finish's time can't be 0. One that's written with a decimal point gets 400, even `2500.0`, and the refusal names the field. Any other number, such as a lane, may end in `.0`.
- A meet has up to 10,000 relays, each of 2 to 20 legs. Events, heats and lanes are numbers from 0 to 99,999.
- A name has up to 100 characters, and a reason up to 1,000. A reason, or the name of a meet or a team, needs at least one visible character.
- In a finish, or in a correction of a finish or an entry, a field that's null counts as left out.

**Correcting an entry**
- An entry may be corrected even after its relay has swum. Results follow the new values, and the old ones aren't kept. Corrections of different fields all count, and of the same field the latest does.
- It gets 409 `lane_taken` if another of the meet's relays is there, even one that's scratched. So two relays swap lanes by way of a free one.
- It gets 409 `exchange_recorded`, after any other refusal, if the new legs have no room for a recorded exchange, even one that was recorded by mistake.

**Exchanges**
- Exchange 1 is from leg 1 to leg 2. Its two times come from one clock, which may start anywhere.
- An exchange is recorded once. The same readings may be sent again, and different ones get 409 `already_recorded`, unless they're a late pad report. The cure for a mistyped time is to doubt the ruling, so that a referee decides it.
- An exchange can be doubted once, and not after a review.
- A *late pad report* is a recording with `pad_failed` true, of an exchange that was first recorded without that. It may leave out either time or both, and a time that it gives must be the recorded one.
  - It gets 202 with the exchange as it's now stored, which names the first sender in `pad_reported_by`. A repeat, by anyone, changes nothing, even after a review.
  - With no earlier doubt or review, it becomes the exchange's doubt, in the sender's name, with the reason "The pad was reported failed.". Otherwise the doubt and the reviews are kept.
  - A doubt that an official writes in those words isn't a report, unless it was saved before exchanges had `pad_reported_by`, when the two were stored alike.

**Reviews**
- A referee may review any exchange, and may find it early even after a failed pad. Upholding a ruling needs a reason too. A review may get 409 if its referee is removed at that moment.
- A review says what its referee has seen. A card, on either page, shows its exchange's doubt, reviews and late pad report, and a decision from it has seen just those. In JSON, a field that's left out is 0 or false. A review gets 409, and isn't saved, for the first of these that fits:
  1. `already_reviewed`, if `reviews_seen` isn't the number of reviews that the exchange has.
  2. `doubt_not_seen`, if it's the first review of a doubted exchange, and `doubt_seen` is false.
  3. `entry_changed`, if it's from a page, and the relay's event, heat, lane or team isn't what its card showed, or its form doesn't say. An entry that was changed and changed back matches.
  4. `pad_report_not_seen`, if it's the first review after a late pad report that didn't become the doubt, and `pad_report_seen` is false.

**Finishes**
- A finish has exactly one of `time`, in hundredths since the start, and `no_time`. It's recorded once. The first may be sent again, even after a correction, and any other gets 409 `already_recorded`, even if it's what a correction says.
- A correction of a finish gets 409 `already_corrected` if its `corrections_seen` is wrong, and the latest counts. It may repeat the current finish. With no finish it gets 404.

**Events**
- An event is the relays of one meet that have its number, and with none it gets 404. Its history stays with the number, so it doesn't follow a relay that's moved, and it shows again if an emptied event gets a relay.
- An event is *final* from when a referee makes it so until the head referee reopens it.
  - Making it final takes the results as they stand, even if a colleague changed them after the referee looked. It gets 409 `not_settled` where rule 8 forbids it. A relay that's disqualified needs no finish, and one that's disqualified or has `no_time` needn't have all its exchanges recorded.
  - While it's final, each entry, recording, late pad report, doubt, review, finish or correction of a finish or an entry in it gets 409 `event_final`, and so does moving a relay into it. That comes ahead of any other 409, but after a 400, a 403 or a 404.
  - A repeat that would succeed and change nothing still succeeds, as does sending the entry that a relay already has. Making it final again adds nothing to its history.
  - Reopening an event that isn't final gets 409 `not_final`.

**Pages and exports**
- The referees' page shows only what's waiting, 50 at a time, and links to the results and the events of the ten newest meets.
- An early ruling that has no review isn't waiting, and is decided on its event's page. A ruling that has no card on either page is overruled through the JSON route.
- An event's page names all that keeps it from being final, and only offers to make it final once nothing does. It has cards for 500 exchanges at a time, and links to the rest. A time always has its minutes, as in 0:59.20 or 61:40.00.
- A decision that's refused says why, and links to the first page of the waiting list, or to the event's page if it was made there. There it gets 404 if its relay has since been moved to another event.
- The CSV is for a program, and has teams' names unaltered. A spreadsheet would run one that starts with `=`.

**Officials**
- They're one crew. Each can see and record at every meet, and the head referee's sign-out covers all of their tablets.
- There's one head referee, whose name and password are set from the settings at each start that serves, and can't be changed by a route. Naming someone else makes the former one a referee, even for a request of theirs that's on its way.
- A start that can't listen changes no official, password or session, and a request that comes during a start waits for it. The exception is a start with `STET_TAKE_OVER` set, which expects the port to be in use, and so can't reserve it first.
- Signing out the other tablets takes the head referee's password, so that whoever finds their spare tablet can't use it. If it fails, some may still be signed in, so ask again. Officials can sign back in afterward, and one who signs in while it runs may stay in.
- After ten wrong passwords, the sign-out allows one try every 30 seconds. Wrong sign-ins don't count toward those. Whoever has the head referee's spare tablet can hold it up by guessing, until the server is started with a new `HEAD_REFEREE_PASSWORD`, which signs that tablet out.
- The tablet on which a password is changed keeps its session, and gets no new cookie. So a copy of that cookie works until the tablet is signed out.
- The head referee chooses an official's first password, and could act in their name until they change it. A forgotten password or a wrong role is mended by removing the official and adding them again.
- A removed official's name stays on what they recorded and reviewed, so don't give it to another person.
- Names ignore case and the spaces around them. One can't be `.` or `..`, or have either as a part between slashes or semicolons. A password has at least 8 characters, and isn't a common one.
- Wrong sign-ins for a name slow down its real official's too, if they share an address, as on a pool's network.
- A session ends after 12 idle hours or 30 days. An official's 21st tablet signs out their least recently used one. That holds only to about a minute, so of tablets that were used within a minute of each other, any may go.
