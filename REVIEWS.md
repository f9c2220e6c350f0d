# Reviews

## 2027-01-07, at d39c77a
**No bug found.**

### What I tried
All of it was on the running server and Postgres. I read the pages as HTML, and didn't see them drawn.
- **Input.** The tolerance's edge, missing and huge times, odd JSON and paths, and names with quotes, line breaks, markup, emoji and invisible characters, followed into the CSV and the pages.
- **Strangers and repeats.** Referees' routes as a stranger and as a judge, forms from another site, a form sent twice, and an `Idempotency-Key` that was reused, sent late or sent by someone else.
- **Two callers at once.** 1,600 races across two copies of the server: two corrections for one lane, a correction and a new entry for one lane, two fields of one relay, and a move against a doubt and a making final. Each ended as NOTES.md says.
- **A restart.** I killed a copy while eight tablets recorded. Each of the 543 recordings that had got 200 was still there.
- **The sign-out.** It worked across both copies, and took about 0.1 s while 200 strangers guessed passwords, and after 40 judges had. I also handed over the head referee's post.
- **Size.** An event of 10,000 four-leg relays was entered, recorded, reviewed and made final by the routes, and no export or page took 0.4 s meanwhile. With 20 legs, loaded by SQL, none took over 1.5 s.

### For the owner to decide
I saw each of these. None breaks a written rule, and most are in NOTES.md or README.md, but each could hurt someone. Those that can change a result come first.
1. **Word of a failed pad can miss the referee.** An exchange (touch 2540, departure 2500) is found early, and then a judge reports that its pad failed. The report and a doubt both get 409 `already_reviewed`, nothing is kept, and the event can be made final with the team disqualified. A report is also refused and not kept after another doubt, in a final event, or if it's just `{"pad_failed": true}` without the departure. Should a refused report still be shown to referees?
2. **A wrong number of legs can't be mended.** A two-leg relay that was entered without `legs` gets four, and stays `pending` with a clean exchange and a time, so nobody in its event has a place. A four-leg relay that was entered with two is `legal` and placed on one exchange, and its early second exchange gets 404. Should `legs` be correctable?
3. **A decision from a page that was left open doesn't notice a corrected entry.** A card says lane 4, Pike. A colleague then corrects that relay to lane 5, Cod. The first referee finds it early, with "Lane 4 left early on video", and Cod are disqualified with no warning. Only an event's page refuses a decision, and only if the relay has left that event. Should it be refused whenever the entry has changed?
4. **Making final takes results that the referee hasn't seen.** The page showed Otters alone, in first place. A colleague moved a faster relay in, and the old page's button made the event final with Otters second. The owner has settled this, and I list it only because a moved entry is a new way to reach it.
5. **A time of 0 is real.** Touch 2500 with departure 0 is ruled early, and touch 0 with departure 2500 is legal. Neither goes on the waiting list, so all depends on the tablet leaving out a dead reading.
6. **The two exports can disagree.** A relay with clean exchanges and no finish is `legal` in the meet's, and `pending` in the event's.
7. **A list of relays can skip one that's moved between its pages.** With lanes 1 to 4 and `limit=2`, I read the first page, moved lane 4 to 0 and lane 2 to 9, and read the next. One relay came twice, and one never. A tablet could meet this at a meet of over 200 relays, during reseeding.
8. **Moving an event's last relay hides its history.** After an event is made final, reopened and emptied, who reopened it and why gets 404, and doesn't follow the relay. It shows again under whichever relay next takes that number. A refused decision's "Back to the event" link also leads to 404 if the event was emptied.
9. **Guessing can hold up other people.** After ten wrong passwords from the head referee's spare tablet, her own sign-out got 429. With 200 strangers guessing from the same address, a judge's sign-in took 25 s.
10. **A name or a cookie can outlast its owner.** A removed official's name can be added again, and their old recordings then look like the new person's. The cookie of the tablet that changed a password goes on working, so a copy of it does too.
11. **A team named `=1+1` is exported as it is,** so a spreadsheet would run it.

### What README.md calls proved
I read each statement against its claims, and planted slips in a scratch copy. `stet prove` refused a second write in correcting an entry. It still passed with each of the slips below, so README.md now claims less there. The committed code has none of them, and I didn't run the tests on them.
- The sign-out checks the password against another official's, and asks to end that official's other sessions in place of the head referee's.
- A review, or a correction of a finish, saves a second one with another verdict or time. README.md said "exactly one row".
- Making final checks one event, and saves the next one as final.

## 2027-01-07, a second review, at 71b0277
**No bug found.** The code is the same as above, so I looked where that review didn't.

### What I tried
All of it was on the built server and Postgres 15. There's no browser here, so neither review has seen the pages drawn.
- **The rules together.** I wrote a model of my own from NOTES.md, and ran 12,000 random steps of entering, moving, recording, doubting, reviewing, finishing, correcting, making final and reopening. Every status, refusal and export that I compared agreed with it.
- **A failing database.** I cut its connections about 1,200 times while 200 relays were taken from entry to final, and retried each failed request, under its `Idempotency-Key` if it was a POST or a PATCH. Nothing was lost or saved twice. No sign-out reported success with a tablet still in, and the server recovered from an outage by itself.
- **Upgrades.** I started this build on the first release's data (20eb06d), beside that release. The data, sessions, saved replies and a list's `next` all carried over. I also went back and forward again, restored a dump, and started four copies at once on an empty database.
- **Busy heats.** With up to 60 requests at once on different relays, across two copies, none failed or took a second. In 1,050 races of two for the same recording, doubt, review, finish, correction, making final or reopening, just one was saved each time.
- **Sessions.** The 12-hour and 30-day limits, a shared tablet, and a request whose body was held back until after a sign-out or a removal, which got 401. When two of the head referee's tablets signed each other out, just one stayed in. I also tried the settings for a TLS proxy.
- **Input.** 35 odd names for officials, of which each that was accepted could sign in and be removed. Malformed corrections of a finish, times with a decimal point, and forged `after` and `limit` values got 400.
- **A long history.** With 200 past meets and 240,000 exchanges, loaded by SQL, no list, page or export that I timed took 0.1 s.

### For the owner to decide
I saw each of these too. The first four come from how the server is run, and not from anything that an official sends.

12. **A start that fails still changes the head referee.** Ida held the post, and had removed Hana. I started a second copy on the same port, with the old settings that name Hana. It stopped with "the address is already in use", but on the running server Hana was head referee again, with her old password, and Ida was a referee. NOTES.md does say "at each start". Should one that never serves count?
13. **An older build serves on today's database, by its own rules.** The first release logs that it lacks some migrations, and starts anyway. It exported `legal` for a relay that didn't finish, and let a review without `doubt_seen` disqualify a team on a doubted exchange, which rule 7 forbids in this build. It couldn't change a final event. Should builds that old refuse to start?
14. **Restoring a backup undoes a sign-out.** I took a dump, signed out the tablets, removed a referee and restored the dump. The old cookies worked again, even that referee's. The only warning is a line in the log, and README.md says nothing about backups. `stet doc SQL-OPERATIONS.backups` has the step that ends those sessions.
15. **`/healthz` says `ok` while the database is down,** when sign-ins, pages and exports all get 503. A monitor that watches it won't notice that nothing can be recorded.
16. **"Least recently used" only holds to about a minute.** I signed one official in on 20 tablets, used the first again two seconds later, and signed in a 21st. The first was signed out, which isn't quite what NOTES.md says. With 65 seconds in place of two, the right one was. I don't count it as a bug, since it takes 20 tablets that were all just used.
