# A Town of Reputations

An HTTP service for a policy tournament. Each player writes the rules for earning and losing a good
name in a town, and sees whether helpful residents or freeloaders thrive.

**Keep the server out of strangers' reach.** Anyone who can reach it can sign up as often as they like,
and so fill every tournament, hold up others' nights and use up the disk.

## Play
Build it with `stet build`, and run `tmp/main`. It listens on 127.0.0.1:8080 and keeps its data in
data/, unless `HOST`, `PORT` or `DATA` say otherwise. This plays ten nights, a second apart:

```sh
api() { path=$1; shift; curl -s "127.0.0.1:8080$path" -H "Authorization: Bearer $token" "$@"; }
field() { python3 -c "import json, sys; print(json.load(sys.stdin)['$1'])"; }

token=$(curl -s 127.0.0.1:8080/join --json '{"name": "ann", "password": "a long password"}' | field token)
cup=$(api /tournaments --json '{"name": "Cup", "nights": 10, "night_seconds": 1}' | field id)
town=$(api /tournaments/$cup/towns --json '{"name": "Elm", "rules": [
  {"when": "helped", "points": 1, "lasts": 2},
  {"when": "refused", "other": "good", "points": -3, "lasts": 2}]}' | field id)

api /tournaments/$cup/start -X POST
sleep 11
api /tournaments/$cup             # the scoreboard
api /towns/$town/nights           # cooperation, and who was wrongly shunned
api /towns/$town/residents/Ada    # what happened to Ada, and which rules marked her
```

| Route | What it does |
|-|-|
| `POST /join`, `/login`, `/logout` | The first two take `name` and `password`, and return the `token` that the rest need |
| `POST /tournaments` | Takes `name`, `nights` (30, up to 100), `night_seconds` (a day, up to a week) and, to replay a schedule, `seed` |
| `GET /tournaments`, `/tournaments/:id` | Progress and scoreboards, newest first. A town's `yours` says whether you govern it |
| `POST /tournaments/:id/towns` | Founds your town, with `name` and `rules`. Up to 12 players may, before the start |
| `POST /tournaments/:id/start` | For the host. The first night falls `night_seconds` later |
| `GET /towns` | Your own towns, latest founded first, each with its tournament, rank and score |
| `GET /towns/:id` | A town's policies so far |
| `PUT /towns/:id/rules` | For its governor. Takes `rules`, which apply from the next night |
| `POST /towns/:id/visitors` | For a rival. Sends a visitor for the next night |
| `GET /towns/:id/nights` | Each night's cooperation rate, wrongly shunned residents, and earnings by strategy |
| `GET /towns/:id/nights/:night` | One night's residents, visitors and events, with the rule behind each change |
| `GET /towns/:id/residents/:name` | One resident's history, latest night first |
| `POST /trials` | Compares policies at once, on fresh luck or on a town's past. See [Trials](#trials) |
| `GET /healthz` | For a monitor, and needs no token. 503 while any running tournament's next night is more than 10 seconds overdue, and otherwise 200. **It won't notice a full disk until a night is due** |

The name of a town, a tournament or a trial's policy has 1 to 60 characters, and isn't blank. It can't
hold a control character (U+0000 to U+001F and U+007F to U+009F), or U+2028 to U+202E or U+2066 to
U+2069, which can reverse or break a line. One that was stored before those were refused is shown as
it is.

In a body about tournaments, towns, visitors or trials, a field that may be left out may be `null`, and
means the same. A required one that's `null` gets 400, with its `field`.

Tournaments, your towns and a resident's history come in pages. Set `?limit=`, and pass a reply's `next`
as `?from=`.

### Late nights
Nights fall `night_seconds` apart, and `next_night_at` says when the next is due. One that's overdue, as
after an outage, is played as soon as it can be. If that's more than half of `night_seconds` late, the
next falls `night_seconds` after it was played, so that you have time to answer it. Otherwise the
timetable stays. No night is skipped, and each has the luck that it would have had.

### Seeds
All of a tournament's luck follows from its seed. You may choose one, as a whole number from 0 to
10^15 - 1 or a text of 32 lower-case hex digits, and it's shown from the start as you gave it. Otherwise
the server draws 128 secret bits, and shows them at the end as such a text.

**A chosen seed lets anyone try policies on that tournament's coming nights,** by holding a trial on
that seed. For a fair contest, let the server draw it.

Tournaments that were stored when drawn seeds were numbers keep theirs. **Those can still be searched
for** from a played night, in about 11 days on one core, and whoever finds one can foresee the rest.
A build from that time can't open data that this one has written, so back up data/ before you upgrade.

### Rules
A standing is the sum of someone's unexpired marks, and below 0 is a bad name. A town has up to 20
rules, and the first that covers an event decides it.

| Field | Meaning |
|-|-|
| `when` | `helped` or `refused`, as a witness saw it, or `made_report` or `was_reported` |
| `own`, `other` | Optional. Only if they, or the other party, had a `good` or a `bad` name |
| `points` | From -10 to 10. With 0, the event is excused from later rules |
| `lasts` | From 1 to 14, and 3 by default. A mark from night 5 that lasts 3 is gone as night 8 begins |

### A night
Each of 24 residents asks another for help ten times. Helping costs 1 and is worth 5. A name is misread
4% of the time, and so is a choice. Only 70% of meetings have a witness, so the rest reach the rules by
reports, or not at all.

| Strategy | Helps | Reports a refusal |
|-|-|-|
| helper | Always | Never |
| discerner | A good name, or someone they remember helping them | If their own name is good |
| opportunist | Only while their own standing is 0 or less | If their own name is good |
| freeloader | Never | Always |

A few residents watch all of a neighbor's or a visitor's choices, witnessed or not. At dawn they copy
that conduct if it earned more, and one resident tries a strategy on a whim. A town scores 1 for each
help between residents, and loses 1 for each wrongful shunning, which NOTES.md defines.

### Visitors
A script looks like `{"moves": ["help", "help", "refuse"], "reports": "everyone"}`. Its 1 to 10 moves
repeat, and each is `help`, `refuse` or `judge`, which helps only a good name. It reports `nobody`,
`refusers` or `everyone`. Each night you may send three visitors, each to a different rival, and a town
has three beds.

## Trials
A trial plays its nights at once, answers with the results, and stores nothing. After the example above:

```sh
policies='[{"name": "none", "rules": []},
  {"name": "harsh", "rules": [{"when": "refused", "points": -10, "lasts": 14}]}]'

# On fresh luck: each policy governs a new town on each seed, with a pest in the first bed.
api /trials --json '{"policies": '"$policies"', "seeds": [1, 2, 3, 4], "nights": 20,
  "visitors": [{"moves": ["refuse"], "reports": "everyone"}]}'

# On a town's past: what if Elm had changed its rules from night 4?
api /trials --json '{"policies": '"$policies"', "town": "'$town'", "from_night": 4}'

# By naming a town: do Elm's latest rules beat having none?
api /trials --json '{"policies": [{"name": "Elm", "rules_of": "'$town'"}, {"name": "none", "rules": []}],
  "seeds": [1, 2, 3, 4]}'
```

It takes 1 to 12 `policies`, and either `seeds` or `town`. Each policy has a `name`, and either `rules`
as a town has, or `rules_of`, which is the id of any town in any tournament.

With `rules_of`, a policy takes the last rules that the town's page shows you, and nothing else of that
town. For your own town, those are the last that you wrote. **For a rival's, they're the rules of the
last night that it played,** since its coming rules are secret. If it has played none, the answer is 409
`not_played`. An unknown town gets 404.

| Field | Meaning |
|-|-|
| `seeds` | 1 to 20 different seeds. Policies times seeds times nights may be 6,000 at most |
| `nights` | With `seeds`. From 1 to 100, and 30 by default |
| `visitors` | With `seeds`. Up to three scripts, which take the beds in that order every night |
| `town` | Any town's id. Each policy goes through the nights that it has played so far, with the luck and the visitors that it had, even if its seed is still secret |
| `from_night` | With `town`, and 1 by default. Earlier nights keep the town's real rules, and then the policy's replace them and all later rewrites. If that night hasn't been played, the answer is 409 `not_played` |

The reply has the number of `nights`, and `policies` in the order given. Each has its `name`, its `runs`
in the order of the seeds, `mean_score`, `lowest_score`, `highest_score`, and `wins`, which counts its
runs of rank 1. A run has its `score`, `cooperation_rate` and `wrongful_shunnings` from night 1 on, and
its `rank` among the policies on the same luck. Its `nights` are as `GET /towns/:id/nights` gives them,
but with several seeds only the last is listed. On a town's past, `actual` has the town's real figures.
A policy that named a town also has the `rules` that it took, ready for `PUT /towns/:id/rules`.

You may have one trial at a time, and get 429 `trial_running` for another. The slowest takes about 2.5
seconds of one core, and 0.6 on a town's past. Trials share the machine's cores, so it takes longer if
more players hold one at once than there are cores. One that hasn't finished in 30 seconds is given up.

## Keeping your data safe
**A backup is the only cure for damage.** One flipped bit in the journal can stop the server from
starting, and nothing can repair it.

**Don't copy a running server's data.** Its files change as they're copied, so the copy may lack the end
of the journal. Such a copy can still start, without its latest tournaments and nights, and only the log
tells of it. After a clean stop the data records where its journal ends, and a copy that's cut short
is refused.

To back up, stop the server with Ctrl-C or SIGTERM, not `kill -9`, and wait until it has exited. Run this
in the folder that holds data/, and then start the server again:

```sh
(umask 077 && tar -czhf backup.tar.gz data)
```

Move the file to another machine, and keep earlier ones too, since a backup copies any damage that's
already there. Keep it private, since it holds password hashes, secret seeds and coming rules.

To restore, stop the server, and run this in the same folder, with backup.tar.gz there. It sets aside
any old data, which mustn't be mixed with the backup's. Then start the server.

```sh
if [ -e data ]; then mv data "data.old.$(date +%s)"; fi
tar -xzf backup.tar.gz
```

All that was saved after the backup is lost. A tournament that was running goes on from where it was
then, so its later nights are played again, with the luck that players have already seen.

If you set `DATA`, use that folder in place of data. A backup follows links to other disks, and
restores them as plain folders.

## What's proved, and what isn't
**Proved,** of any one night in any town:
- Each standing moves by exactly the sum of its recorded changes. Each mark comes from one event and
  the first rule that covers its deed and its two names, with that rule's points and lifetime, or one
  night for a visitor. No mark that the rules call for is left out, and a rule of 0 points gives none.
- A night begins by removing exactly the marks whose time is up, with one record of each. No other
  mark is removed or altered. No mark lasts over 14 nights, and an unwitnessed meeting gives none
  unless it's reported.
- A meeting carries the standings that were on the board just before it. A report is recorded on both
  its sides, with those same standings.
- The town has exactly the night's luck, which is called its schedule: who meets whom, what's misread,
  who watches whom, and the whim. Only what involves an empty bed is skipped.
- Residents never go by another's true strategy. They help and report as the table of strategies says,
  and visitors follow their scripts. What a resident remembers, and whom they copy, follow from their
  own mind, the standings, the meetings, the earnings and the schedule. Every change of strategy is
  recorded.
- A penalty is deserved, and a shunning is wrongful, just when NOTES.md says. The night's counts of
  meetings, helps and wrongful shunnings between residents are those in its records.

**Proved,** of the server, if its storage gives back what was saved:
- Each town that plays a night is given the same schedule, drawn from the seed and the night's number
  alone. It plays by the last rules that were written for that night or an earlier one, and after the
  first night it starts from its saved people and marks. The records, people and counts that are saved
  for the night are those that it produced.
- No route or job can change a tournament's terms, give a town to another player or tournament, take
  back a night that's been played, or change its records or visitors. Only a governor writes a town's
  rules, and only for nights to come. These are also checked on every save.
- Whenever a running tournament's next night is given a time, that's at least half of `night_seconds`
  away. This is also checked on every save.
- A town's page shows others no policy that's still to come.
- Until the end, a secret seed makes no difference to how a tournament is shown. That a drawn seed is
  marked as secret in the first place is only tested.
- No route or job can save a new tournament whose secret seed is a number, or a new name for a town or
  a tournament that holds one of the refused characters. These are also checked on every save.
- A scoreboard marks a town as `yours` just if you govern it, and drops none of the towns that were
  found for it.

The proofs of those pages and scoreboards cover how each is built. That a route builds it for the
player who asked, from the right towns, and sends it unchanged, is only tested.

**Proved,** of each step of a trial: reading a town's past, taking a town's rules, and playing the runs.
That the steps are given the seeds, nights, visitors and policies that you asked for, and that the
reply is what they return, is only tested.
- A run starts as a new town does, and plays each of its nights once, in order, from where the last
  left it. Each is played as a real night is, with the schedule for its seed and that night, and no
  later night's is drawn. The run's counts are the sums of its nights'.
- A run's score and wrongful shunnings follow from its own rules, luck and visitors, whatever else is
  in the trial.
- A town's past has its tournament's seed, and as many nights as it has played. Nights before
  `from_night` have the rules that were in force, and every visitor is one who was sent to that town
  for that night. A past is refused just if the town is unknown or `from_night` hasn't been played.
- Naming your own town takes the rules for its next night. Naming a rival's takes those of the last
  night that it played, and never its coming ones. `rules_of` is refused just if the town is unknown,
  or is a rival's and has played no night. A written policy keeps its own rules.
- Just the policies that named a town list their `rules`, and those are the rules that gave their runs'
  scores and wrongful shunnings.
- A trial saves nothing.

The proofs cover calls that return, so they don't rule out a panic.

**Checked on every save,** but not proved: nights are played in order, in all towns at once and never
before their time, a tournament is started once by its host and ends with its last night, a town's score
is the sum of its nights, only rivals send visitors, and players stay within their limits.

**Only tested:**
- That no other reply gives away coming rules, a coming visitor's script or a drawn seed. Before the
  first night, outsiders try every route but trials in two worlds that differ in the secret, and
  a trial that names the town is compared across rewrites. Between nights, a fixed list of pages, trials
  and refusals is compared, and searched for the seed's digits. Nothing checks timing.
- That all 128 bits of a drawn seed are the system's random ones, and that each changes the meetings.
  A text seed reaches a night only through an HMAC-SHA-256 of the night's number, which is tested
  against Python's. That played nights are no help in finding the seed, or a later night, rests on the
  strength of that hash, which nothing here checks.
- That a seed gives the nights that it always has, and that tournaments from before there were text
  seeds go on as they would have. test/upgrade_number_seeds.stet starts the server on such data, and test/upgrade_overdue_night.stet
  on a tournament that's long overdue and has a name that's now refused.
- That `GET /towns` gives all of your towns and no others, as their tournaments' pages show them.
- How a schedule is drawn, who a town starts with, and that booked visitors get the beds that are shown.
- How the counts become scores, rates and ranks, that the replies match the records, and who may call
  each route.
- That a trial's reply is what a real town gets, with none of its visitors left out. Tests compare the
  two on generated rules, rewrites and visitors. A trial's ranks, means and limits are only tested too.
- That the rest of a reply is the same whether a policy names a town or has its rules written out.
- That the slowest trial answers within 10 seconds, that nothing waits for it, and that a player has
  one at a time. test/slowest_trials.stet tries those on the built server.
- That an overdue night is played, and moves the timetable just if it's over half a night late.
- That `/healthz` answers 503 while a night is over 10 seconds overdue, and 200 once none is.
- That a field that's `null` gets the same answer as one that's left out.
- That the commands above back up and restore a finished tournament. test/backup_and_restore.stet runs them.
- That crashes and disk faults leave no trace in any score or history.

slow/longest.stet plays 12 towns for 100 nights, which takes about 50 MB of memory and 130 MB of disk.
About 100 MB of that is room that the store sets aside. With new rules and full beds every night, it's
about 70 MB and 145 MB.
