# Notes

## Open questions
None.

## Rules that must always hold
1. At every time, my level is within the limits in force then. Changes at the same time count
   together.
2. An edit is refused only if it would break a limit, misuses a key or has its first time after its
   last. A refusal for a limit names the first time that one would break, and its value then.
3. A refused edit or batch changes neither entries nor limits.
4. An accepted edit does what I asked, and no other entry is lost, moved or counted twice.
5. An accepted setting changes just the limit that I named, at just the times that I named, and
   never a level. No edit of an entry changes a limit.
6. However the limits vary, the largest withdrawal or deposit that I'm told of is accepted, and one
   unit more is refused.
7. However the limits vary, an amount fits at the earliest time that I'm told, and no sooner. If I'm
   told that it never fits, it never does.
8. Once I've closed a plan up to a time, every later time has the level and the limits that it had
   before, and a search from a later time gives the same answer.
9. When I close a plan, each entry that I had is either handed back to me once, or is still in the
   plan as it was.
10. I can close any plan up to any time.
11. Whatever I've done to a plan, saving and loading it works, and gives me the same plan.

## Other rules
- A time is any Int, in whatever unit the caller likes.
- The level before the first entry is an opening level that the caller gives, and that only closing
  changes. A new plan's has to be within the limits that it's made with.
- Those limits are fixed. They apply wherever nothing was set, and setting a limit back to its first
  value leaves no trace of the earlier setting.
- Closing up to a time includes that time. It hands back the entries until then, by time and then by
  key, and frees their keys. The level then becomes the opening level, and what was set for those
  times is forgotten, even if no entry leaves, apart from a limit that this level needs.
- A plan doesn't remember that it was closed. Closed times can be edited, and closed again.
- A batch isn't judged edit by edit. Only the plan that it leaves has to be within its limits, so a
  batch can swap two entries when neither could move alone. Where two of its settings of one limit
  overlap, the later one wins.
- A change lasts, so it fits at a time only if the level is within its limits then and at every
  later time.
- An entry's change may be 0, and a time may be negative. The package has no clock, so an entry or a
  limit in the past can be edited like any other.
- Each edit in a batch sees the keys that the edits before it leave. So a batch can remove a key and
  add it again, which is how to alter an entry's amount.
- The first edit in a batch that misuses a key or has backward times is reported, ahead of any
  breach.
- A level that would be both below the floor and above the ceiling is refused for the floor.
- A saved value is loaded as one batch, of its entries and then its stretches. They may be in any
  order, the later of two stretches wins, and the plan's own limits apply where there's none.
- A saved opening level is judged only by the limits in force, so a breach may be at the first
  possible time.
