# Notes

## Open questions
None.

## Rules that must always hold
1. At every time, my level is within the limits in force then. Changes at the same time count
   together.
2. An edit or a batch is refused only if it would break a limit, misuses a key or has a first time
   after its last, and then it changes neither entries nor limits. A refusal for a limit names the
   first time that one would break, and its value then.
3. An accepted edit does just what I asked. An edit of an entry changes no limit, and no other entry
   is lost, moved or counted twice. A setting changes just the limit that I named, at just the times
   that I named, and never a level.
4. However the limits vary, the largest withdrawal or deposit that I'm told of is accepted, and one
   unit more is refused.
5. However the limits vary, an amount fits at the earliest time that I'm told, and no sooner. If I'm
   told that it never fits, it never does.
6. I can close any plan up to any time. Each entry that I had is then either handed back to me once,
   or still in the plan as it was. Every later time has the level and the limits that it had before,
   and a search from a later time gives the same answer.
7. Whatever I've done to a plan, saving and loading it works, and gives me the same plan.

## Other rules
- An entry's change may be 0, and a time may be negative. The package has no clock, so an entry or a
  limit in the past can be edited like any other.
- Each edit in a batch sees the keys that the edits before it leave. So a batch can remove a key and
  add it again, which is how to alter an entry's amount.
- Setting a limit back to the value that the plan was made with leaves no trace of the earlier
  setting.
- Only closing changes the opening level. It forgets the closed times' settings even if no entry
  leaves, and those times can be closed again.
- A saved value is loaded as one batch, of its entries and then its stretches. They may be in any
  order, the later of two stretches wins, and the limits that the plan was made with apply where
  there's none. Its opening level is judged only by the limits in force, so a breach may be at the
  first possible time.
