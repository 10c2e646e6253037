# Reviews

## 2027-01-09, of cad55e5
I ran README.md's examples from a separate Stet project, and the rest from Python. These held up:
- Pairs, reuse distances and percentiles against my own counts, on 300 random recordings full of ties. On the same ones: renaming, sorting, moving the dates, naming more operations, and reordering or repeating the names and accepted traits.
- Empty sides, control characters in names, times 10,000 years apart, sizes of 2^56, and extreme or invalid options.
- A million events a side took 1 to 5 s, with up to 10,000 names. The slowest was 12 s, for 1,000 names and a test of five events.

I didn't call it from JavaScript, wasm, Rust, Go or C.

### Bugs
Options are the defaults. Requests have one session, operation and key unless it says otherwise. R is 100 requests in each of seconds 0 to 239. Neither bug changes whether a report passes.

**1. A test with far smaller payloads is called "too hard", over a difference that's within what's allowed.**
- Input: real is R. In each second, 30 requests have size 100,000 (32 in seconds 0 to 29), and the rest have 1,000. Generated is real's own first 30 seconds, which passes. Now change its sizes of 1,000 to 10.
- Right answer: sizes are too easy. A realistic test had 68% of its requests made a hundred times smaller, and none larger. NOTES.md lets the top of the scale decide when traffic is off in both directions, but the 1.75% on the hard side is under the 2.00% allowed, and the package itself calls it realistic.
- It gave `sizes  too hard  68.00%  2.00%`, with the example "requests with a size of up to 1,000 are 68.00% of generated, 69.75% of real". The real flaw is only in the "but" line. A user would take the test for a safe one, or make it easier still.
- Chance alone does this. I drew each size as 100,000 with a chance of 30%, and otherwise as 1,000 in 24,000 real requests and 10 in 3,000 generated ones, at ten a second. That was "too hard" in 27 of 200 runs. With 10,000 in place of 10, a harder test was "too easy" in 20 of 200.

**2. With an omission, the example can contradict the verdict.**
- Input: real is R, where one request in each second has size 100,000 and the rest have 1,000. Generated is R with every size 5,000.
- Right answer: NOTES.md says that the example follows the lean, and that `opposite` has the other direction. The verdict is too easy, so the example should be on the easy side (sizes up to 5,000 are 100% of generated, 99% of real), with the 99% on the hard side in a "but" line.
- It gave `sizes  too easy  99.00%`, with the example "requests with a size of up to 1,000 are 0.00% of generated, 99.00% of real" and no "but" line. That's the hard side, so it reads as 99% too easy when 99% of the requests are too large. The line on the omission is right.

### For the owner to decide
These follow the written rules, but each could hurt a user.
- **One stray real event lets a test at 54% of the rate pass.** Real is 100 requests a second for 1,000 s, plus one 400 s before them. A test that sends 100 in 54% of its seconds passes, and without the stray event it fails. The event both lowers the real rate and widens what's allowed, to 57.14%.
- **A fifth of the real traffic can be left out.** Real is R, where 40 requests a second are writes in seconds 120 to 239, in a session of their own. A test with no writes passes, since they aren't in more than half of the slices. Naming "write" catches it.
- **A short test can leave out a rare operation altogether,** though README.md's "Rare requests" reads as if that's always caught. With payments at 0.5% of 24,000 real requests, a test of 1,999 with none passes, and one of 2,000 fails. At 1%, naming "pay" catches a test of 999 that otherwise passes.
- **A named operation can be crammed into a tenth of the test.** Real has one payment every ten seconds for 2,400 s, among ten requests a second. A test with one in each of its first 240 seconds, and none after, passes with "pay" named.
- **Accepting every trait doesn't help a short stress test** (NOTES.md's open question). R's requests sent in 24 s still fail.
- These limits in README.md are as it says, and each test passes: one that stalls for good after 30 s; one at a tenth of the rate, with bursts and the rate accepted; one that loops 40 times over 2,400 keys that real traffic never repeats; one with a single payment in place of 120; and one with a fifth of the writes of an incident that reaches into two slices.
