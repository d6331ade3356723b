# Reviews

## 2027-01-09, of 659ae31
**No bug found.**

### For the owner to decide
README.md or NOTES.md names each of these. The first three start from TICKET.md's tank: floor 100,
ceiling 1000, opening 600, with -350 at 12, +700 at 20 and -500 at 28.

1. **A plan can become impossible to close,** though the ticket says that any time is allowed. Set
   the ceiling to 1500 from 50 for ever, and add +900 at 50. Closing up to 49 works, but closing up
   to 50, 1000 or the last possible time is refused. So a planner who has enlarged a tank can't
   close on any night when it holds over 1000, and the plan grows again. A lowered floor does the
   same. Nothing is lost. The message, "the level would be 1350 at time -9223372036854775808, above
   the ceiling", doesn't say which ceiling, and 1350 is under the one in force. This is the open
   question in NOTES.md.
2. **Closed times give answers that aren't the real history's, with no warning.** After closing up
   to 20, the level at 15 reads 950, where it was 250, and the earliest fit of -300 from 0 is 0,
   where it was 20. A late entry of -300 at 15 is accepted, though the tank then held only 250. The
   ticket asks for this, but a caller can't ask a plan how far it was closed.
3. **A caller who saved `opening` only once loads wrong levels after closing.** Close up to 20, and
   load with the first opening level, 600. That's accepted, and the level at 28 is 100, not 450.
4. **Some callers are shut out.** A program that says `must not panic` can't be released with the
   package, and nor can one whose key is `()`. An amount of 2^64 + 1 panics in the caller.

### What I tried
All from separate programs that added the package with `stet add`.
- **Answers.** 1.2 million random batches and 43,000 closings agreed with a model of my own, in
  refusals, levels, limits, searches, listings and archives. They had many ties, times and limits at
  both ends of Int, keys used again, and empty, accented and NUL keys. The plan was saved and loaded
  after each closing.
- **Speed.** With 365,000 entries or stretches, I tried patterned and 600-byte keys, widely spaced
  times, widening settings, batches that move one key or all, and 100 years of nightly closing.
  An edit of an entry took under 3 microseconds on average, and no batch or closing took over 1 s.
  A refused setting still pays for each stretch that it covers, about 80 ms for all of them.
- **Use.** README.md's examples and the demo print what they should. Plans come back whole from
  JSON, even with the largest amounts. Releases pass with twelve types of key.
- **Proofs.** In a scratch copy, the prover refused three slips that give wrong answers. It passed
  a closing that copies the whole plan, and a search that doesn't count its visits, since the claims
  on speed only count the visits that the code marks.
