# Notes

## Open questions
None.

## Rules that must always hold
1. Every change in a standing traces to one recorded event and one rule.
2. A mark lasts as long as its rule said when it was given, and rewriting the rules never rewrites
   the past.
3. Residents decide from visible standings and their own memories, and never see another's true
   strategy.
4. All towns in a tournament face the same meetings and misunderstandings.
5. Each night is played once, in every town or in none, whatever happens to the server.
6. Only I write my town's rules, and rivals can send in only a few visitors.
7. Until the end, nobody can learn a newly drawn seed, or foresee a night from it, by what the server
   shows. No reply gives away a town's rules or a visitor's script to others before their night has
   been played.
8. A seed, in either form, always replays the same nights, and stored tournaments go on as they would
   have.
9. No new town, tournament or trial's policy has a name that holds a control character, or any of
   U+2028 to U+202E or U+2066 to U+2069. Stored names stay as they are.
10. I'm told which towns are mine: all of them, and no others.
11. A trial's run comes out exactly as a real town would, with the same luck, rules and visitors,
    whatever else is in the trial.
12. A trial changes nothing in any town or tournament.
13. A trial gives away no drawn seed, and nothing about a town's nights, rules or visitors that are
    still to come. Only a town's governor, who can already read its coming rules, may try them.
14. A policy that names a town gets exactly the runs that it would get if I wrote out the `rules` in
    its reply.
15. Two nights of a tournament are never played less than half of `night_seconds` apart, by the
    server's clock.

## Other rules
- Players are trusted colleagues, so sign-up is open, and limits are for each account alone.
- Residents copy conduct. They watch one neighbor for a night, and see what that neighbor earned and
  all of their choices, witnessed or not. They take up the strategy that best explains what they saw,
  which can be the wrong one.
- A resident is wrongly shunned if they're refused while they have a bad name that they wouldn't have
  without the penalties that they didn't deserve. A penalty is deserved only for refusing someone who
  had a good name and whose name they read rightly, for being reported for such a refusal, or for
  reporting someone who helped them and seemed to. So a refusal is excused if the name was bad, even if
  they misread it as good, and also if they misread a good name as bad. The count includes refusals by
  those who never look at names, and leaves out a good name that's refused because it was misread.
- A town gets a point when one resident helps another, and loses one when one wrongly shuns another.
- Players may see true strategies.
- Any player can enter an open tournament, and read any town's history. Each player has one town in
  a tournament, and a host needn't have one.
- A visitor can't be recalled, and beds go to whoever asks first. Not even their sender is shown their
  script until their night has been played.
- A seed that the host chose is shown to everyone. One that was drawn is secret from the host too.
- A text and a number are different seeds, even `"00000000000000000000000000000007"` and 7.
- A night's time is when the server begins to play it, so the time that it takes to save comes out of
  the wait for the next.
- `/healthz` may repeat an answer for a quarter of a second. It also answers 503 while the server is
  stopping, has a blocked core or is out of memory.
- Every town starts with the same 12 discerners, 4 helpers, 4 opportunists and 4 freeloaders.
- A resident remembers how each person last seemed to treat them, until the end of the next night.
- A watcher keeps their own strategy if it explains what they saw as well as any. Other ties go to
  discerner, freeloader, opportunist and helper, in that order.
- A visitor stays one night. They're forgotten at dawn, and their marks expire as the next night begins.
- A report always says that the reporter was refused. Both sides of it are judged by the names that
  they had before the meeting.
- Meetings with visitors change standings and earnings, but aren't counted in any rate or score.
- Towns with the same score share a rank.
- A player may host 200 tournaments in all, and run 5 at once. Nothing can be deleted, even an account.
- A trial counts toward none of those limits. The largest answers within 10 seconds if it has a core
  to itself, and neither real nights nor other requests wait for it. Trials share the cores, and nobody
  is refused because others are holding one.
- A player who hangs up ends their trial, and may start another at once.
- A trial that would get 400, 404 or 409 gets that, and not 429, while the player has another running.
- In a trial, an empty `visitors` beside `town` is refused.
- A trial's policies may share a name. Any `from_night` that's too high gets 409, even one over 100.
- A trial's other refusals come before a 404 or 409 for `rules_of`, apart from 429. An unknown
  `rules_of` gets 404 even if another policy names a town whose rules are still secret.
