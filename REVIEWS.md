# Reviews

## 2027-01-09, of 659ae31
**No bug found.**

### For the owner to decide
README.md or NOTES.md names each of these. The first three start from TICKET.md's tank: floor 100,
ceiling 1000, opening 600, with -350 at 12, +700 at 20 and -500 at 28.

1. **A plan can become impossible to close,** though the ticket says that any time is allowed. Set
   the ceiling to 1500 from 50 for ever, and add +900 at 50. Closing up to 49 works, but closing up
   to 50, 1000 or the last possible time is refused. So a planner who has enlarged a tank can't
   close on any night when it holds over 1000, and the plan grows again. A lowered floor does the
   same. Nothing is lost. The message, "the level would be 1350 at time -9223372036854775808, above
   the ceiling", doesn't say which ceiling, and 1350 is under the one in force. This is the open
   question in NOTES.md.
2. **Closed times give answers that aren't the real history's, with no warning.** After closing up
   to 20, the level at 15 reads 950, where it was 250, and the earliest fit of -300 from 0 is 0,
   where it was 20. A late entry of -300 at 15 is accepted, though the tank then held only 250. The
   ticket asks for this, but a caller can't ask a plan how far it was closed.
3. **A caller who saved `opening` only once loads wrong levels after closing.** Close up to 20, and
   load with the first opening level, 600. That's accepted, and the level at 28 is 100, not 450.
4. **Some callers are shut out.** A program that says `must not panic` can't be released with the
   package, and nor can one whose key is `()`. An amount of 2^64 + 1 panics in the caller.

### What I tried
All from separate programs that added the package with `stet add`.
- **Answers.** 1.2 million random batches and 43,000 closings agreed with a model of my own, in
  refusals, levels, limits, searches, listings and archives. They had many ties, times and limits at
  both ends of Int, keys used again, and empty, accented and NUL keys. The plan was saved and loaded
  after each closing.
- **Speed.** With 365,000 entries or stretches, I tried patterned and 600-byte keys, widely spaced
  times, widening settings, batches that move one key or all, and 100 years of nightly closing.
  An edit of an entry took under 3 microseconds on average, and no batch or closing took over 1 s.
  A refused setting still pays for each stretch that it covers, about 80 ms for all of them.
- **Use.** README.md's examples and the demo print what they should. Plans come back whole from
  JSON, even with the largest amounts. Releases pass with twelve types of key.
- **Proofs.** In a scratch copy, the prover refused three slips that give wrong answers. It passed
  a closing that copies the whole plan, and a search that doesn't count its visits, since the claims
  on speed only count the visits that the code marks.

## 2027-01-09, of 48b3fd6
**No bug found.** The code hasn't changed since the review above, so its four gaps still stand. This
one looked at where the package runs, and at how a caller holds a plan.

### For the owner to decide
The first two come from the package's use of the first and last Int as times. Both fail loudly.

1. **A saved plan doesn't survive a trip through JavaScript's numbers.** Make a plan with floor 100,
   ceiling 1000 and opening 600, set no limits, and save it as README.md says. Its one stretch runs
   from -9223372036854775808 to 9223372036854775807. Stet's own JSON keeps those, even in a
   JavaScript build. But after node's `JSON.parse` and `JSON.stringify`, it won't load:
   `"stretches[0].first": is out of range`. Returning the stretches from a `--lib js` export throws
   `AnswerLost`. Every saved plan has those two times, and README.md doesn't warn of this.
2. **A caller that shows a refusal's time as a date panics on a refused closing.** README.md suggests
   a Moment's `ms()` for times. With the same plan, set the ceiling to 1500 from 50 for ever, add
   +750 at 50, and close up to 50. The breach is at `Int.min_value()`, as README.md says, so
   `Moment.from_ms(breach.time)` panics. This belongs with the open question in NOTES.md.
3. **A server can lose the O(log n) edits with no warning.** Stet's guide recommends `shared_state`
   for a server's state, and that copies each row that it edits. With a plan as a row, one `add` took
   0.017 ms at 1,000 entries and 25 ms at 365,000. In a `locked type` it took microseconds. A plan
   has no JSON or bytes of its own either, so saving it means listing all of it.

### What I tried
All from separate programs that added the package with `stet add`.
- **Other targets and keys.** I compared plans with a model of my own, for 19 types of key, in a
  native build (1.25 million batches and 113,000 closings), and in JavaScript and Wasm (a tenth as
  many). All agreed, and so did a release without the key `()`. Times and amounts sat around 2^31,
  2^32, 2^53 and the ends of Int. Keys had emoji, `__proto__`, and tuples and lists that look alike
  when joined. Copies kept for undo stayed as they were, and could be edited again.
- **A known answer.** I chose 300,000 levels across all of Int, and split them into one shuffled batch
  of a million entries, with 100,000 of ±2^64 tied at one time. Refusals, levels, searches and
  closing were right. A smaller one was right in JavaScript too.
- **Several callers.** Eight tasks drew on one locked plan of 365,000 entries while closing it. Just
  the 50,000 units that it held were given out, and the archives and the plan added up to every entry.
- **Speed and memory.** At 365,000 entries and stretches, an edit took about 2 microseconds at most,
  even with keys and times that a weak hash would confuse. In JavaScript it took under 20, even for
  one key over and over. Memory was 14 MB after one year of nightly closing, and after 1,000 years.
- **Misuse.** The compiler refuses to let a caller write `opening` or `limits`, reach the ledger, edit
  a listed entry in place, or drop a closing's archive by accident.
- **Shipping.** `stet release` passes for the package, and `stet prove deps` for a user. Users' releases
  pass with UUID, date and refined keys, and with `must only panic explicitly` and a claim of their own.

I didn't try a page in a browser, or a host in Python, Rust, Go or C.
