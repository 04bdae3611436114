# A Town of Reputations

This is a game for people who want to feel how reputation rules behave over time, such as a trust and
safety team. You govern an invented town, and write the rules by which its residents earn and lose a
good name. Every night they meet, help or refuse each other, sometimes misread what happened, and copy
neighbors who did better. You come back to see whether helpful residents or freeloaders are thriving,
and you may rewrite your rules. All the towns in a tournament have the same luck, so what sets them
apart is their rules, and the visitors that their rivals send.

The program is an HTTP service that takes and answers JSON, and stores its data.

**Keep the server out of strangers' reach.** Anyone who can reach it can sign up as often as they like,
and so fill every tournament, hold up others' nights and use up the disk.

## Play a tournament
Build the server with `stet build`, and run `tmp/main`. Then run this in another terminal, with curl and
Python 3. It signs up as Ann, hosts a tournament of ten nights that fall a second apart, and founds the
town of Elm. Elm has two rules, which we call the sample rules: helping earns 1 point, and refusing
someone who has a good name costs 3.

```sh
api() { path=$1; shift; curl -s "127.0.0.1:8080$path" -H "Authorization: Bearer $token" "$@"; }
field() { python3 -c "import json, sys; print(json.load(sys.stdin)['$1'])"; }

token=$(curl -s 127.0.0.1:8080/join --json '{"name": "ann", "password": "a long password"}' | field token)
cup=$(api /tournaments --json '{"name": "Cup", "nights": 10, "night_seconds": 1, "seed": 7}' | field id)
town=$(api /tournaments/$cup/towns --json '{"name": "Elm", "rules": [
  {"when": "helped", "points": 1, "lasts": 2},
  {"when": "refused", "other": "good", "points": -3, "lasts": 2}]}' | field id)

api /tournaments/$cup/start -X POST
sleep 11
api /tournaments/$cup             # the scoreboard
api /towns/$town/nights           # cooperation, and who was wrongly shunned
api /towns/$town/residents/Ada    # what happened to Ada, and which rules marked her
```

To play against others, give them the tournament's id, and start it once they've founded their towns.
Any player may enter a tournament that hasn't started, with one town, and its host needn't have one.
Between nights, you may rewrite your rules and send [visitors](#visitors) to your rivals.

### Read the results
The example chose its seed, so you'll get these same figures. The scoreboard's `towns` are listed best
first, and towns with the same score share a rank. This is Elm's entry, without its id:

```json
{"name": "Elm", "yours": true, "rank": 1, "score": 1712, "cooperation_rate": 0.73, "wrongful_shunnings": 40}
```

Elm's residents asked each other for help 2,400 times, and got it 1,752 times, which is a
`cooperation_rate` of 0.73. Each help scored a point, and each of 40
[wrongful shunnings](#the-score) cost one.

The list of nights shows how the town got there. For each night, it names those who were wrongly
shunned, and says how many residents followed each strategy and what they earned between them. This is
the first night, with two of its four strategies:

```json
{"night": 1, "score": 148, "cooperation_rate": 0.65,
 "wrongly_shunned": [{"name": "Ada", "times": 2}, {"name": "Finn", "times": 2}, {"name": "Quinn", "times": 4}],
 "strategies": [{"strategy": "discerner", "residents": 12, "earned": 336},
                {"strategy": "freeloader", "residents": 4, "earned": 60}]}
```

A resident's history tells each event in words, and names the rule behind any change in a standing.
Here an honest mistake on night 10 cost Ada 3 points, under Elm's second rule:

```json
{"id": "10.166", "who": "Ada", "kind": "refused", "other": "Umar",
 "text": "Ada refused Umar, who had a good name. Ada mistook it for a bad one.",
 "change": {"points": -3, "marked_at": "10.166", "policy_from_night": 1, "rule_number": 2,
            "rule": {"when": "refused", "other": "good", "points": -3, "lasts": 2}, "expires_on_night": 12},
 "standing": 3}
```

Any player may read any town's history. Players see the residents' true strategies, though the
residents never see each other's.

## How the game works
### Rules
A rule gives someone a *mark*, which is a number of points that lasts for some nights. Their *standing*
is the sum of their unexpired marks. They have a bad name if it's below 0, and otherwise a good one. A
town's *policy* is a list of up to 20 rules, and the first rule that covers an event decides it.

| Field | Meaning |
|-|-|
| `when` | `helped` or `refused`, as a witness saw it, or `made_report` or `was_reported` |
| `own`, `other` | Optional. Only if they, or the other party, had a `good` or a `bad` name |
| `points` | From -10 to 10. With 0, the event is excused from later rules |
| `lasts` | From 1 to 14, and 3 by default. A mark from night 5 that lasts 3 is gone as night 8 begins |

### A night
Each of 24 residents asks another for help ten times. Helping costs the helper 1, and earns the one who
asked 5. A name is misread 4% of the time, and so is a choice. Only 70% of meetings have a witness, so
the rest reach the rules by reports, or not at all.

Each resident follows one of four strategies. Every town starts with the same 12 discerners, and 4 of
each other kind.

| Strategy | Helps | Reports a refusal |
|-|-|-|
| helper | Always | Never |
| discerner | A good name, or someone they remember helping them | If their own name is good |
| opportunist | Only while their own standing is 0 or less | If their own name is good |
| freeloader | Never | Always |

A few residents watch all of a neighbor's or a visitor's choices, witnessed or not. At dawn they copy
that conduct if it earned more, and one resident tries a strategy on a whim.

### The score
A town scores 1 each time that one resident helps another, and loses 1 each time that one wrongly shuns
another. Meetings with visitors change standings and earnings, but aren't counted in any rate or score.

A resident is **wrongly shunned** if they're refused while they have a bad name that they wouldn't have
without the penalties that they didn't deserve. A penalty is deserved only for one of these:
- They refused someone who had a good name, and whose name they read rightly.
- They were reported for such a refusal.
- They reported someone who helped them, and who seemed to.

So a refusal is excused if the other's name was bad, even if it was misread as good, and also if a good
name was misread as bad. Ada didn't deserve her penalty above. If it had given her a bad name, each
resident who then refused her would have cost Elm a point, even one who never looks at names. It isn't a
wrongful shunning to refuse someone who has a good name, even if that name was misread.

### Visitors
A visitor is someone whom you send to a rival's town for the next night, and who follows your script.
A script looks like `{"moves": ["help", "help", "refuse"], "reports": "everyone"}`. Its 1 to 10 moves
repeat, and each is `help`, `refuse` or `judge`, which helps only a good name. It reports `refusers`,
`everyone` or, by default, `nobody`. Each night you may send three visitors, each to a different rival,
and a town has three beds.

### Seeds
All of a tournament's luck follows from its seed. The host may choose one, as a whole number from 0 to
10^15 - 1 or a text of 32 lower-case hex digits, and everyone is shown it from the start, as it was
given. Otherwise the server draws 128 bits, keeps them secret even from the host, and shows them at the
end as such a text.

**A chosen seed lets anyone try policies on that tournament's coming nights,** by holding a trial on
that seed. For a fair contest, let the server draw it.

### Late nights
Nights fall `night_seconds` apart, and `next_night_at` says when the next is due. One that's overdue, as
after an outage, is played as soon as it can be. If that's more than half of `night_seconds` late, the
next falls `night_seconds` after it was played, so that you have time to answer it. Otherwise the
timetable stays. No night is skipped, and each has the luck that it would have had.

## Trials
A trial lets you compare policies without waiting for a tournament. It plays its nights at once, answers
with the results, and stores nothing. You can run these after the example above:

```sh
policies='[{"name": "none", "rules": []},
  {"name": "harsh", "rules": [{"when": "refused", "points": -10, "lasts": 14}]}]'

# On fresh luck: each policy governs a new town on each seed, with a pest in the first bed.
api /trials --json '{"policies": '"$policies"', "seeds": [1, 2, 3, 4], "nights": 20,
  "visitors": [{"moves": ["refuse"], "reports": "everyone"}]}'

# On a town's past: what if Elm had changed its rules from night 4?
api /trials --json '{"policies": '"$policies"', "town": "'$town'", "from_night": 4}'

# By naming a town: do Elm's latest rules beat having none?
api /trials --json '{"policies": [{"name": "Elm", "rules_of": "'$town'"}, {"name": "none", "rules": []}],
  "seeds": [1, 2, 3, 4]}'
```

The last of those answers yes. Elm's rules win on all four seeds, with a `mean_score` of 5719.5 against
3486.75.

A trial takes 1 to 12 `policies`, and either `seeds` or `town`. Each policy has a `name`, and either
`rules` as a town has, or `rules_of`, which is the id of any town in any tournament.

With `rules_of`, a policy takes the last rules that the town's page shows you, and nothing else of that
town. For your own town, those are the last that you wrote. **For a rival's, they're the rules of the
last night that it played,** since its coming rules are secret. If it has played none, the answer is 409
`not_played`. An unknown town gets 404.

| Field | Meaning |
|-|-|
| `seeds` | 1 to 20 different seeds. Policies times seeds times nights may be 6,000 at most |
| `nights` | With `seeds`. From 1 to 100, and 30 by default |
| `visitors` | With `seeds`. Up to three scripts, which take the beds in that order every night |
| `town` | Any town's id. Each policy goes through the nights that it has played so far, with the luck and the visitors that it had, even if its seed is still secret |
| `from_night` | With `town`, and 1 by default. Earlier nights keep the town's real rules, and then the policy's replace them and all later rewrites. If that night hasn't been played, the answer is 409 `not_played` |

The reply has the number of `nights`, and `policies` in the order given. Each has its `name`, its `runs`
in the order of the seeds, `mean_score`, `lowest_score`, `highest_score`, and `wins`, which counts its
runs of rank 1. A run has its `score`, `cooperation_rate` and `wrongful_shunnings` from night 1 on, and
its `rank` among the policies on the same luck. Its `nights` are as `GET /towns/:id/nights` gives them,
but with several seeds only the last is listed. On a town's past, `actual` has the town's real figures.
A policy that named a town also has the `rules` that it took, ready for `PUT /towns/:id/rules`.

You may have one trial at a time, and get 429 `trial_running` for another. The slowest takes about 2.5
seconds of one core, and 0.6 on a town's past. Trials share the machine's cores, so it takes longer if
more players hold one at once than there are cores. One that hasn't finished in 30 seconds is given up.

## Routes
| Route | What it does |
|-|-|
| `POST /join`, `/login`, `/logout` | The first two take `name` and `password`, and return the `token` that the rest need |
| `POST /tournaments` | Takes `name`, `nights` (30, up to 100), `night_seconds` (a day, up to a week) and, to replay a schedule, `seed` |
| `GET /tournaments`, `/tournaments/:id` | Progress and scoreboards, newest first. A town's `yours` says whether you govern it |
| `POST /tournaments/:id/towns` | Founds your town, with `name` and `rules`. Up to 12 players may, before the start |
| `POST /tournaments/:id/start` | For the host. The first night falls `night_seconds` later |
| `GET /towns` | Your own towns, latest founded first, each with its tournament, rank and score |
| `GET /towns/:id` | A town's policies so far |
| `PUT /towns/:id/rules` | For its governor. Takes `rules`, which apply from the next night |
| `POST /towns/:id/visitors` | For a rival. Sends a visitor for the next night |
| `GET /towns/:id/nights` | Each night's cooperation rate, wrongly shunned residents, and earnings by strategy |
| `GET /towns/:id/nights/:night` | One night's residents, visitors and events, with the rule behind each change |
| `GET /towns/:id/residents/:name` | One resident's history, latest night first |
| `POST /trials` | Compares policies at once, on fresh luck or on a town's past. See [Trials](#trials) |
| `GET /healthz` | For a monitor, and needs no token. 503 while any running tournament's next night is more than 10 seconds overdue, and otherwise 200. **It won't notice a full disk until a night is due** |

The name of a town, a tournament or a trial's policy has 1 to 60 characters, and isn't blank. It can't
hold a control character (U+0000 to U+001F and U+007F to U+009F), or U+2028 to U+202E or U+2066 to
U+2069, which can reverse or break a line.

In a body about tournaments, towns, visitors or trials, a field that may be left out may be `null`, and
means the same. A required one that's `null` gets 400, with its `field`.

Tournaments, your towns and a resident's history come in pages. Set `?limit=`, and pass a reply's `next`
as `?from=`.

A player may host 200 tournaments in all, and run 5 at once. Nothing can be deleted, even an account.

## Running the server
The server reads these settings from its environment.

| Setting | Meaning |
|-|-|
| `HOST`, `PORT` | Where it listens, which is 127.0.0.1 and 8080 by default |
| `DATA` | The folder for its data, which is data/ by default |
| `HOSTS` | The names that players call it by, such as towns.example.com. If this is set, a request for any other name that has a dot gets 421 |

A tournament of 12 towns and 100 nights, which slow/longest.stet plays, takes about 50 MB of memory and
130 MB of disk. About 100 MB of that is room that the store sets aside. With new rules and full beds
every night, it takes about 70 MB and 145 MB.

### Keeping your data safe
**A backup is the only cure for damage.** One flipped bit in the journal can stop the server from
starting, and nothing can repair it.

**Don't copy a running server's data.** Its files change as they're copied, so the copy may lack the end
of the journal. Such a copy can still start, without its latest tournaments and nights, and only the log
tells of it. After a clean stop the data records where its journal ends, and a copy that's cut short
is refused.

To back up, stop the server with Ctrl-C or SIGTERM, not `kill -9`, and wait until it has exited. Run this
in the folder that holds data/, and then start the server again:

```sh
(umask 077 && tar -czhf backup.tar.gz data)
```

Move the file to another machine, and keep earlier ones too, since a backup copies any damage that's
already there. Keep it private, since it holds password hashes, secret seeds and coming rules.

To restore, stop the server, and run this in the same folder, with backup.tar.gz there. It sets aside
any old data, which mustn't be mixed with the backup's. Then start the server.

```sh
if [ -e data ]; then mv data "data.old.$(date +%s)"; fi
tar -xzf backup.tar.gz
```

All that was saved after the backup is lost. A tournament that was running goes on from where it was
then, so its later nights are played again, with the luck that players have already seen.

If you set `DATA`, use that folder in place of data. A backup follows links to other disks, and
restores them as plain folders.

### Data from older builds
Older builds drew their secret seeds as numbers, and the tournaments that they stored keep those.
**Such a seed can still be searched for** from a played night, in about 11 days on one core, and whoever
finds one can foresee the rest. A build from that time can't open data that this one has written, so
back up data/ before you upgrade.

A name that was stored before its characters were refused is shown as it is.

## What's proved, and what's only tested
Something is *proved* if the compiler has shown that it holds for every input, and *tested* if it held
in the cases that were tried. In short:
- **The game is proved to follow its rules.** Every change in a standing has one event and one rule
  behind it, residents never go by another's true strategy, and all towns get the same luck.
- **It's proved that nobody can tamper with your rules or the past.** No request can write a town's
  rules unless it's signed in as the governor, or change a night that has been played.
- **Secrecy is mostly only tested.** It's proved that a town's page leaves out its coming rules, and a
  tournament's page its secret seed. That no other reply gives a secret away is only tested.
- **What you read is only tested.** That covers scores, rates and ranks, whether replies match the
  records, and whether a trial's reply is just what a real town would get.
- **Surviving crashes, speed and who may call each route are only tested.**

The proofs cover calls that return, so they don't rule out a panic, which is a request or a night that
stops with an error. `stet prove` checks the proofs, and `stet test --scripts` runs the tests. The rest
of this section says exactly what each covers.

### Proved of any one night in any town
Each standing moves by exactly the sum of its recorded changes. Each mark comes from one event and the
first rule that covers its deed and its two names. It has that rule's points and lifetime, though a
visitor's lasts one night. No mark that the rules call for is left out, and a rule of 0 points gives
none. A night begins by removing exactly the marks whose time is up, with one record of each, and no
other mark is removed or altered. No mark lasts over 14 nights, and an unwitnessed meeting gives none
unless it's reported.

A meeting is recorded with the standings from just before it, and a report is recorded on both its
sides, with those same standings. A penalty is deserved, and a shunning is wrongful, just when
[The score](#the-score) says. The night's counts of meetings, helps and wrongful shunnings between
residents are those in its records.

The town has exactly the night's luck, which is called its *schedule*: who meets whom, what's misread,
who watches whom, and the whim. Only what involves an empty bed is skipped.

Residents never go by another's true strategy. They help and report as the table of strategies says, and
visitors follow their scripts. What a resident remembers, and whom they copy, follow from their own
mind, the standings, the meetings, the earnings and the schedule. Every change of strategy is recorded.

### Proved of the server
These proofs assume that the server's storage gives back what was saved.

Each town that plays a night is given the same schedule, drawn from the seed and the night's number
alone. It plays by the last rules that were written for that night or an earlier one, and after the
first night it starts from its saved people and marks. The records, people and counts that are saved for
the night are those that it produced.

No request, and no night that falls, can do any of these. Each save is also checked for them.
- Change the terms that a host gave a tournament, or give a town to another player or tournament.
- Take back a night that's been played, or change its records or visitors.
- Write a town's rules, except for its governor and for nights to come.
- Give a running tournament's next night a time that's less than half of `night_seconds` away.
- Save a new tournament whose secret seed is a number, or a new name for a town or a tournament that
  holds one of the refused characters.

A town's page shows others no policy that's still to come. Until the end, a secret seed makes no
difference to how a tournament is shown. A scoreboard marks a town as `yours` just if you govern it, and
drops none of the towns that were found for it. Those proofs cover how each page is built. It's only
tested that a route builds it for the player who asked, from the right towns, and sends it unchanged,
and that a drawn seed is marked as secret in the first place.

### Proved of a trial
A trial saves nothing. It has three steps, and each is proved by itself. It's only tested that they're
given the seeds, nights, visitors and policies that you asked for, and that the reply is what they
return.

1. **It reads a town's past,** if you asked for one. That has its tournament's seed, and as many nights
   as the town has played. Nights before `from_night` have the rules that were in force, and every
   visitor is one who was sent to that town for that night. A past is refused just if the town is
   unknown or `from_night` hasn't been played.
2. **It finds each policy's rules.** A written policy keeps its own. Naming your own town takes the
   rules for its next night. Naming a rival's takes those of the last night that it played, and never
   its coming ones. `rules_of` is refused just if the town is unknown, or is a rival's and has played
   no night.
3. **It plays the runs.** A run starts as a new town does, and plays each of its nights once, in order,
   from where the last left it. Each is played as a real night is, with the schedule for its seed and
   that night, and no later night's is drawn. The run's counts are the sums of its nights'. Its score
   and wrongful shunnings follow from its own rules, luck and visitors, whatever else is in the trial.
   Just the policies that named a town list their `rules`, and those are the rules that gave their runs'
   scores and wrongful shunnings.

### Checked on every save, but not proved
The server refuses to save a change that breaks one of these rules. Nights are played in order, in all
towns at once and never before their time. A tournament is started once, by its host, and ends with its
last night. A town's score is the sum of its nights. Only rivals send visitors, and players stay within
their limits.

### Only tested
**Secrets.** Tests check that no other reply gives away coming rules, a coming visitor's script or a
drawn seed. Before the first night, they play the same game twice, with only the secret changed, and
check that other players get the same answers both times from every route but trials. A trial that
names the town is compared across rewrites. Between nights, a fixed list of pages, trials and refusals
is compared, and searched for the seed's digits. Nothing checks whether the time that a reply takes
gives anything away.

**Luck.** Tests cover how a schedule is drawn, who a town starts with, and that a seed gives the nights
that it always has. They check that all 128 bits of a drawn seed are the system's random ones, and that
each changes the meetings. A text seed reaches a night only through an HMAC-SHA-256 of the night's
number, which is tested against Python's. That played nights are no help in finding the seed, or a later
night, rests on the strength of that hash, which nothing here checks.

**Replies.** Tests cover how the counts become scores, rates and ranks, that the replies match the
records, and who may call each route. They check that booked visitors get the beds that are shown, that
`GET /towns` gives all of your towns and no others, as their tournaments' pages show them, and that a
field that's `null` gets the same answer as one that's left out.

**Trials.** Tests compare a trial's reply with what a real town gets, on generated rules, rewrites and
visitors, and so check that none of its visitors is left out. They cover its ranks, means and limits,
and that the rest of a reply is the same whether a policy names a town or has its rules written out. On
the built server, test/slowest_trials.stet checks that the slowest trial answers within 10 seconds, that
nothing waits for it, and that a player has one at a time.

**Outages.** Tests check that crashes and disk faults leave no trace in any score or history, and that
an overdue night is played, and moves the timetable just if it's over half a night late. They check that
`/healthz` answers 503 while a night is over 10 seconds overdue, and 200 once none is.

**Backups and upgrades.** test/backup_and_restore.stet runs the commands above on a finished tournament.
Two scripts check that an older build's tournaments go on as they would have.
test/upgrade_number_seeds.stet has some from before there were text seeds, and
test/upgrade_overdue_night.stet has one that's long overdue, with a name that's now refused.
