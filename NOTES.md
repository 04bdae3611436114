# Notes

## Rules that must always hold
1. Every change in a standing traces to one recorded event and one rule.
2. A mark lasts as long as its rule said when it was given, and rewriting the rules never rewrites
   the past.
3. Residents decide from visible standings and their own memories, and never see another's true
   strategy.
4. All towns in a tournament face the same meetings and misunderstandings. They follow from its seed,
   which gives the same nights in every build, so an upgrade changes no tournament's results.
5. Each night is played once, in every town or in none, whatever happens to the server.
6. Two nights of a tournament are never played less than half of `night_seconds` apart, by the
   server's clock.
7. Only a town's governor writes its rules, and rivals can send in only a few visitors.
8. No reply, not even a trial's, gives away what's still to come. Until the end, nobody can learn a
   newly drawn seed, or foresee a night from it. Until their night has been played, nobody else can
   learn a town's rules or a visitor's script, and only its governor can try those rules in a trial.
9. No new town, tournament or trial's policy has a name that holds a control character, or any of
   U+2028 to U+202E or U+2066 to U+2069.
10. A player is told which towns are theirs: all of them, and no others.
11. A trial's run comes out exactly as a real town would, with the same luck, rules and visitors.
    That holds whatever else is in the trial, and whether its policy names a town or writes out the
    `rules` that the reply lists for that town.
12. A trial changes nothing in any town or tournament.

## Other rules
### Residents and visitors
- A resident remembers how each person last seemed to treat them, until the end of the next night.
- A watcher watches one neighbor for a night. To copy them, they take up the strategy that best
  explains what they saw, which can be the wrong one. They keep their own if it explains that as well
  as any. Other ties go to discerner, freeloader, opportunist and helper, in that order.
- A report always says that the reporter was refused. Both sides of it are judged by the names that
  they had before the meeting.
- A visitor can't be recalled, and beds go to whoever asks first. Not even their sender is shown their
  script until their night has been played.
- A visitor is forgotten at dawn, and their marks expire as the next night begins.

### Tournaments and the server
- Players are trusted colleagues, so limits are for each account alone.
- A text and a number are different seeds, even `"00000000000000000000000000000007"` and 7.
- A night's time is when the server begins to play it, so the time that it takes to save comes out of
  the wait for the next.
- `/healthz` may repeat an answer for a quarter of a second. It also answers 503 while the server is
  stopping, has a blocked core or is out of memory.

### Trials
- A trial doesn't count as a tournament that its player hosts or runs.
- The largest answers within 10 seconds if it has a core to itself. Neither real nights nor other
  requests wait for it, and nobody is refused because others are holding one.
- A player who hangs up ends their trial, and may start another at once.
- A trial's policies may share a name.
- An empty `visitors` beside `town` is refused. Any `from_night` that's too high gets 409, even one
  over 100.
- Refusals come in this order: any 400, a 404 or 409 for `town`, 404 for any policy's `rules_of`, 409
  for any policy's `rules_of`, and last 429 for a trial that's already running.
