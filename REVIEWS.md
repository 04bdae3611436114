# Reviews

## 2027-01-09, at 4e137fe
One small bug. I found no wrong score, lost data, leak or panic.

### Bug: a trial refuses `null` for a rule's `lasts` and a script's `reports`
Signed in, send either of these to `POST /trials`:

```json
{"policies": [{"name": "a", "rules": [{"when": "helped", "points": 1, "lasts": null}]}], "seeds": [1]}
{"policies": [{"name": "a", "rules": []}], "seeds": [1], "visitors": [{"moves": ["help"], "reports": null}]}
```

- **The right answer** is 200, with the scores that they get when the field is left out, 1511 and 2791.
  NOTES.md says "In a trial, a field that's `null` counts as left out", and both fields may be left out.
- **The program** answers 400, with `policies[0].rules[0].lasts: is null` and `visitors[0].reports: is null`.
  It does take `null` for the same rule's `own`. Rewriting rules and sending a real visitor refuse
  these two nulls too, but nothing promises otherwise there.

### For the owner to decide
README.md or NOTES.md names each of these, and each could hurt a player.
- **`rules_of` isn't always a rival's latest rules,** as the ticket asks. Ann rewrote Elm's to none after
  night 3. Until night 4 fell, naming Elm scored 2684 for her, and 5613 for Bob, who got the old rules.
  Before night 1 he got 409. This is the open question in NOTES.md. It keeps rules 7 and 13, so I'd keep it.
- **A chosen seed gives away the coming nights.** A trial before the start foretold all eight nights of
  a town that had no visitors, exactly.
- **An outage can play out a tournament with nobody able to act.** I killed the server just after a
  start, and brought it back after the last night was due. A rewrite then got 409 `finished`.
- **One person can take every place.** With 11 new accounts I filled a tournament and all of one town's
  beds, and the next player was turned away. Nobody can remove those towns.
- **A crowd of trials can time out.** On four cores, 48 players' largest trials at once all answered,
  within 25 seconds. Of 69, 25 got 504 or 503. Nights and other requests stayed on time.
- **A name may hold U+202E or U+2028,** which can reverse or break a line where a rival displays it.
- **Old tournaments' drawn numbers can be searched for.** I didn't try that, since it takes days.

### What I tried, on the built server
- 12 towns for 40 nights on a drawn seed, with random rewrites, visitors and trials sent at once, and
  three `kill -9`s. A separate checker worked out every mark, expiry, standing, wrongful shunning,
  earning and score from the 295,451 events, and all agreed. Every town's residents had the same
  meetings and misunderstandings, and every rewrite and visitor was kept for the night in its reply.
- Trials that name towns against the same rules written out, and against each town's real nights.
  No rival was given coming rules. The ticket's cases 1 and 2 gave its scores.
- Races to found a town, to start a tournament and to take a bed. The limits of 12 towns, 200 hosted
  and 5 running. Repeats with an idempotency key, strangers, logging out, and a second server on the same data.
- Odd ids, names, seeds, night numbers and page cursors, misspelled fields, and hanging up on a trial.
- 12 towns for 100 nights, with 20 new rules and full beds every night. The largest trials that name
  them took 1.9 seconds on fresh luck and 0.4 on a past.

## 2027-01-09, again, at b85dc0b
No new bug. The code is the same as in the review above, and its bug with `null` is still there. I looked
where that review didn't: damaged data, the upgrade, accounts, the events' words, and a busy restart.

### For the owner to decide
The list above still stands. These come from the server library, so I don't count them as bugs.
- **README.md mentions a backup only for the upgrade, and a backup is the only cure for damage.** One
  flipped bit in the journal stopped the server from starting. One in a table file made a night's page
  answer 500, and the log said that writes would stop too.
- **A copy of a running server's data that's cut short can still start, with other results.** With the
  last tenth of its journal gone, nights 43 to 45 were played again and came out differently, and a later
  tournament was missing. The winner had 8806 in place of 8813. Only the log told of the cut. The same
  cut was refused in a copy made after a clean stop, so copy data/ with the server stopped.
- **`/healthz` answers 200 while nothing can be saved.** With writes failing, no night fell and each
  write got 507, so a monitor that asks only that route wouldn't notice.

### What I tried, on the built server
- **Damaged data.** I removed, emptied, halved and flipped a bit in the journal, the table and each small
  file, after a clean stop and in a running server's copy. Each time the server refused to start,
  answered 500 for the damaged night, or gave all 567 pages unchanged.
- **Data in use.** I replaced, cut and overwrote the journal, and replaced and removed the folder, under
  a running server. No write that it accepted after that was lost. Data behind a link worked, and so
  did `MORE_DATA`. Once failing writes worked again, the nights caught up and matched a trial's.
- **The upgrade.** I killed the first start on test/old_data.tar.gz at ten moments. The scores always
  came out right, and a trial of each old town's rules on its own past gave its real nights.
- **What a player reads.** For 12 towns and 45 nights, with random rewrites and visitors, a separate
  checker worked out each choice and report from README.md's strategies and the residents' memories.
  It also checked the words of each meeting and report, the rule that each change cites, and all 288
  residents' histories, page by page. All 382,419 events agreed.
- **Luck.** On 17 seeds, with neighboring and extreme ones, no two of 2,040 rounds were alike. Names and
  choices were each misread 3.9% of the time, and 69.9% of meetings had a witness.
- **A busy restart.** I killed 20 tournaments of 12 towns at night 19 of 100, and stayed down past their
  end. They caught up in 28 seconds and 110 MB, with the scores that trials give. No write took over
  0.1 seconds, but a new tournament's first night came a second or two late. Five largest trials all
  answered across a SIGTERM, and so did 1,000 reads of the largest pages, 100 at a time.
- **Accounts and input.** Names that differ by case or accents, eight sign-ups for one name at once, two
  players with one idempotency key, repeated fields, huge numbers, bad UTF-8, deep nesting, the largest
  trial indented by four spaces, and README.md's examples as written.
- **Timing.** Over 8,000 reads, a rival's page took about as long with 20 coming rules as with none.

I didn't try a clock that jumps, a disk that's really full (a limit on file size stood in for it), or
searching for an old tournament's drawn number.
