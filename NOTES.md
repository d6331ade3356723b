# Notes

## Open questions
- **What should closing do when the level then is outside the limits that the plan was made with?**
  Say that a tank made with a ceiling of 1000 has it raised to 1500, and holds 1350 at time 50.
  Closing up to 50 would give the closed times a level of 1350 under a ceiling of 1000. That breaks
  rule 1, and the saved plan wouldn't load, since `Plan.new` refuses that opening level. The ticket
  allows any time, but rule 1 outranks it, so for now just those closings are refused (rule 10).
  A planner can still close up to any time when the level was within those limits. But one whose
  level has left them for good can close no further. To allow that, the closed times would have to
  keep a looser limit, or `plan.limits` would have to change.

## Rules that must always hold
1. At every time, my level is within the limits in force then. Changes at the same time count
   together.
2. An edit is refused only if it would break a limit, misuses a key or has its first time after its
   last. A refusal for a limit names the first time that one would break, and its value then.
3. A refused edit or batch changes neither entries nor limits.
4. An accepted edit does what I asked, and no other entry is lost, moved or counted twice.
5. An accepted setting changes just the limit that I named, at just the times that I named, and
   never a level. No edit of an entry changes a limit.
6. However the limits vary, the largest withdrawal or deposit that I'm told of is accepted, and one
   unit more is refused.
7. However the limits vary, an amount fits at the earliest time that I'm told, and no sooner. If I'm
   told that it never fits, it never does.
8. Once I've closed a plan up to a time, every later time has the level and the limits that it had
   before, and a search from a later time gives the same answer.
9. When I close a plan, each entry that I had is either handed back to me once, or is still in the
   plan as it was.
10. Closing is refused only if the level at that time is outside the limits that the plan was made
    with. A refused closing changes nothing.

## Other rules
- A time is any Int, in whatever unit the caller likes.
- The level before the first entry is an opening level that the caller gives, and that only closing
  changes. It has to be within the limits that the plan is made with.
- Those limits are fixed. They apply wherever nothing was set, and setting a limit back to its first
  value leaves no trace of the earlier setting.
- Closing up to a time includes that time. It hands back the entries until then, by time and then by
  key, and frees their keys. The level then becomes the opening level, and what was set for those
  times is forgotten, even if no entry leaves.
- A plan doesn't remember that it was closed. Closed times can be edited, and closed again.
- A refused closing names the first possible time, since every closed time would break the limit.
- A batch isn't judged edit by edit. Only the plan that it leaves has to be within its limits, so a
  batch can swap two entries when neither could move alone. Where two of its settings of one limit
  overlap, the later one wins.
- A change lasts, so it fits at a time only if the level is within its limits then and at every
  later time.
- An entry's change may be 0, and a time may be negative. The package has no clock, so an entry or a
  limit in the past can be edited like any other.
- Each edit in a batch sees the keys that the edits before it leave. So a batch can remove a key and
  add it again, which is how to alter an entry's amount.
- The first edit in a batch that misuses a key or has backward times is reported, ahead of any
  breach.
- A level that would be both below the floor and above the ceiling is refused for the floor.
