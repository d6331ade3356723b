# Notes

## Open questions
SPEC.md leaves these open. Each has the answer that the package gives today.
- **What is a time?** Any Int, in whatever unit the caller likes, such as a day's number or a
  millisecond.
- **What is the level before the first entry?** An opening level that the caller gives, which has to
  be within the limits too.
- **Is a batch judged edit by edit?** No. Only the plan that it leaves has to be within the limits,
  so a batch can swap two entries when neither could move alone.
- **Does an amount "fit" if it only fits for a while?** No. A change lasts, so it fits at a time only
  if the level is within its limits then and at every later time.

## Rules that must always hold
1. My level is never below the floor or above the ceiling, at any time. Changes at the same time
   count together.
2. An edit is refused only if it would break a limit or misuses a key. A refusal for a limit names
   the first time that the limit would break.
3. A refused edit or batch changes nothing.
4. An accepted edit does what I asked, and no other entry is lost, moved or counted twice.
5. The largest withdrawal that I'm told of is accepted, and one unit more is refused.
6. An amount fits at the earliest time that I'm told, and no sooner. If I'm told that it never fits,
   it never does.

## Other rules
- A plan's limits and opening level are fixed when it's made.
- An entry's change may be 0, and a time may be negative. The package has no clock, so an entry in
  the past can be edited like any other.
- Each edit in a batch sees the keys that the edits before it leave. So a batch can remove a key and
  add it again, which is how to alter an entry's amount.
- If a batch both misuses a key and would break a limit, the refusal is about the key.
