# Reviews

## 2027-01-09, at 4e137fe
One small bug. I found no wrong score, lost data, leak or panic.

### Bug: a trial refuses `null` for a rule's `lasts` and a script's `reports`
Signed in, send either of these to `POST /trials`:

```json
{"policies": [{"name": "a", "rules": [{"when": "helped", "points": 1, "lasts": null}]}], "seeds": [1]}
{"policies": [{"name": "a", "rules": []}], "seeds": [1], "visitors": [{"moves": ["help"], "reports": null}]}
```

- **The right answer** is 200, with the scores that they get when the field is left out, 1511 and 2791.
  NOTES.md says "In a trial, a field that's `null` counts as left out", and both fields may be left out.
- **The program** answers 400, with `policies[0].rules[0].lasts: is null` and `visitors[0].reports: is null`.
  It does take `null` for the same rule's `own`. Rewriting rules and sending a real visitor refuse
  these two nulls too, but nothing promises otherwise there.

### For the owner to decide
README.md or NOTES.md names each of these, and each could hurt a player.
- **`rules_of` isn't always a rival's latest rules,** as the ticket asks. Ann rewrote Elm's to none after
  night 3. Until night 4 fell, naming Elm scored 2684 for her, and 5613 for Bob, who got the old rules.
  Before night 1 he got 409. This is the open question in NOTES.md. It keeps rules 7 and 13, so I'd keep it.
- **A chosen seed gives away the coming nights.** A trial before the start foretold all eight nights of
  a town that had no visitors, exactly.
- **An outage can play out a tournament with nobody able to act.** I killed the server just after a
  start, and brought it back after the last night was due. A rewrite then got 409 `finished`.
- **One person can take every place.** With 11 new accounts I filled a tournament and all of one town's
  beds, and the next player was turned away. Nobody can remove those towns.
- **A crowd of trials can time out.** On four cores, 48 players' largest trials at once all answered,
  within 25 seconds. Of 69, 25 got 504 or 503. Nights and other requests stayed on time.
- **A name may hold U+202E or U+2028,** which can reverse or break a line where a rival displays it.
- **Old tournaments' drawn numbers can be searched for.** I didn't try that, since it takes days.

### What I tried, on the built server
- 12 towns for 40 nights on a drawn seed, with random rewrites, visitors and trials sent at once, and
  three `kill -9`s. A separate checker worked out every mark, expiry, standing, wrongful shunning,
  earning and score from the 295,451 events, and all agreed. Every town's residents had the same
  meetings and misunderstandings, and every rewrite and visitor was kept for the night in its reply.
- Trials that name towns against the same rules written out, and against each town's real nights.
  No rival was given coming rules. The ticket's cases 1 and 2 gave its scores.
- Races to found a town, to start a tournament and to take a bed. The limits of 12 towns, 200 hosted
  and 5 running. Repeats with an idempotency key, strangers, logging out, and a second server on the same data.
- Odd ids, names, seeds, night numbers and page cursors, misspelled fields, and hanging up on a trial.
- 12 towns for 100 nights, with 20 new rules and full beds every night. The largest trials that name
  them took 1.9 seconds on fresh luck and 0.4 on a past.
