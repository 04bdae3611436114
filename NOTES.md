# Notes

## Open questions
- **Will strangers be able to reach the server?** Here players are trusted. One address may sign up 600
  accounts an hour, and the limits are for each account. Twelve accounts can take every place in a
  tournament, keep the server playing nights as fast as it can, and store an estimated 50 GB that
  nothing deletes. With 60 at it, someone else's tournament got 12 of the 41 nights that were due.
  Sign-up by invitation would stop that. A limit for the whole server would let them shut others out.
- **How can a resident copy a neighbor whose strategy they never see?** Here they copy conduct. They
  watch one neighbor for a night, and take up the strategy that best explains what they saw, which
  can be the wrong one. They can also see what that neighbor earned, which "more successful" needs.
- **Should a watcher see meetings that had no witness?** Here they do, though the history says "There
  was no witness." If they didn't, about one copy in eight would come out differently, and an old seed
  would no longer replay to the same results.
- **Who is "wrongly" shunned?** Here it's a resident who is refused while they have a bad name that
  they wouldn't have without the penalties that they didn't deserve. A penalty is deserved only for
  refusing someone who had a good name and whose name they read rightly, for being reported for such
  a refusal, or for reporting someone who helped them and seemed to. So a refusal is excused if the
  name was bad, even if they misread it as good, and also if they misread a good name as bad. The count
  includes refusals by those who never look at names, about a quarter of it under README.md's sample
  rules. It leaves out a good name that's refused because it was misread, which would nearly double it.
- **Who wins?** The spec has no score. Here a town gets a point when one resident helps another, and
  loses one when one wrongly shuns another.
- **May players see true strategies?** The spec hides them only from residents, so here they may.
- **Should players be able to look up their own towns?** Here they keep the id that they got at the
  founding. A scoreboard doesn't say which town is theirs, and two towns may share a name.

## Rules that must always hold
1. Every change in a standing traces to one recorded event and one rule.
2. A mark lasts as long as its rule said when it was given, and rewriting the rules never rewrites
   the past.
3. Residents decide from visible standings and their own memories, and never see another's true
   strategy.
4. All towns in a tournament face the same meetings and misunderstandings.
5. Each night is played once, in every town or in none, whatever happens to the server.
6. Only I write my town's rules, and rivals can send in only a few visitors.
7. Until the end, nobody can learn a newly drawn seed, or foresee a night from it, by what the server
   shows. No reply gives away a town's rules or a visitor's script to others before their night has
   been played.
8. A seed, in either form, always replays the same nights, and stored tournaments go on as they would
   have.
9. No new town or tournament has a control character in its name. Stored names stay as they are.

## Other rules
- Anyone can sign up, enter an open tournament, and read any town's history. Each player has one town
  in a tournament, and a host needn't have one.
- A visitor can't be recalled, and beds go to whoever asks first. Not even their sender is shown their
  script until their night has been played.
- A seed that the host chose is shown to everyone. One that was drawn is secret from the host too.
- A text and a number are different seeds, even `"00000000000000000000000000000007"` and 7.
- Nights that are missed while the server is down are played as soon as it's back.
- Every town starts with the same 12 discerners, 4 helpers, 4 opportunists and 4 freeloaders.
- A resident remembers how each person last seemed to treat them, until the end of the next night.
- A watcher keeps their own strategy if it explains what they saw as well as any. Other ties go to
  discerner, freeloader, opportunist and helper, in that order.
- A visitor stays one night. They're forgotten at dawn, and their marks expire as the next night begins.
- A report always says that the reporter was refused. Both sides of it are judged by the names that
  they had before the meeting.
- Meetings with visitors change standings and earnings, but aren't counted in any rate or score.
- Towns with the same score share a rank.
- A player may host 200 tournaments in all, and run 5 at once. Nothing can be deleted, even an account.
