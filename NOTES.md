# Notes

## Open questions
- **How long is the recent window?** SPEC.md has four tiers, but only three numbers. Here `--days`
  counts the days that keep one message each, and the window has an option of its own, `--recent`,
  which is 30 days unless it's given.
- **May a week keep two messages?** One that spans two months does: its own earliest, and the new
  month's earliest. With strictly one per week, a nightly run would drop that message before the
  monthly tier could keep it, and a quiet month could be left with nothing. With `--months 0`, a
  week keeps strictly one.
- **Does a flagged message compete?** Here it does, like any other. If it's the earliest, it stands
  for its day, week or month, and if it isn't, both are kept. So a flag never changes what happens
  to another message.
- **Is mail older than the last month dropped?** Here it is, which is how "the rest are dropped" is
  read. A large `--months` keeps one per month for good.

## Rules that must always hold
1. A message that I flagged is never dropped. Nor is a recent one, or one with no receipt time,
   which I'm told about.
2. Each day, week and month that I asked to keep still has its earliest message, and the first in
   the file wins a tie. The rest are dropped.
3. Pruning every night costs me no message that pruning once, on the last night, would have kept.
4. The messages that are kept stay in their order, byte for byte.
5. A dry run changes nothing, and lists just what a real run would drop, each with its rule.
6. Whatever fails, I have the whole old archive or the whole pruned one.
7. Mail that's delivered or flagged while the pruned copy is being made isn't lost.
