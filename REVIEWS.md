# Reviews

## 2027-01-09, of cad55e5
I ran README.md's examples from a separate Stet project, and the rest from Python. These held up:
- Pairs, reuse distances and percentiles against my own counts, on 300 random recordings full of ties. On the same ones: renaming, sorting, moving the dates, naming more operations, and reordering or repeating the names and accepted traits.
- Empty sides, control characters in names, times 10,000 years apart, sizes of 2^56, and extreme or invalid options.
- A million events a side took 1 to 5 s, with up to 10,000 names. The slowest was 12 s, for 1,000 names and a test of five events.

I didn't call it from JavaScript, wasm, Rust, Go or C.

### Bugs
Options are the defaults. Requests have one session, operation and key unless it says otherwise. R is 100 requests in each of seconds 0 to 239. Neither bug changes whether a report passes.

**1. A test with far smaller payloads is called "too hard", over a difference that's within what's allowed.**
- Input: real is R. In each second, 30 requests have size 100,000 (32 in seconds 0 to 29), and the rest have 1,000. Generated is real's own first 30 seconds, which passes. Now change its sizes of 1,000 to 10.
- Right answer: sizes are too easy. A realistic test had 68% of its requests made a hundred times smaller, and none larger. NOTES.md lets the top of the scale decide when traffic is off in both directions, but the 1.75% on the hard side is under the 2.00% allowed, and the package itself calls it realistic.
- It gave `sizes  too hard  68.00%  2.00%`, with the example "requests with a size of up to 1,000 are 68.00% of generated, 69.75% of real". The real flaw is only in the "but" line. A user would take the test for a safe one, or make it easier still.
- Chance alone does this. I drew each size as 100,000 with a chance of 30%, and otherwise as 1,000 in 24,000 real requests and 10 in 3,000 generated ones, at ten a second. That was "too hard" in 27 of 200 runs. With 10,000 in place of 10, a harder test was "too easy" in 20 of 200.

**2. With an omission, the example can contradict the verdict.**
- Input: real is R, where one request in each second has size 100,000 and the rest have 1,000. Generated is R with every size 5,000.
- Right answer: NOTES.md says that the example follows the lean, and that `opposite` has the other direction. The verdict is too easy, so the example should be on the easy side (sizes up to 5,000 are 100% of generated, 99% of real), with the 99% on the hard side in a "but" line.
- It gave `sizes  too easy  99.00%`, with the example "requests with a size of up to 1,000 are 0.00% of generated, 99.00% of real" and no "but" line. That's the hard side, so it reads as 99% too easy when 99% of the requests are too large. The line on the omission is right.

### For the owner to decide
These follow the written rules, but each could hurt a user.
- **One stray real event lets a test at 54% of the rate pass.** Real is 100 requests a second for 1,000 s, plus one 400 s before them. A test that sends 100 in 54% of its seconds passes, and without the stray event it fails. The event both lowers the real rate and widens what's allowed, to 57.14%.
- **A fifth of the real traffic can be left out.** Real is R, where 40 requests a second are writes in seconds 120 to 239, in a session of their own. A test with no writes passes, since they aren't in more than half of the slices. Naming "write" catches it.
- **A short test can leave out a rare operation altogether,** though README.md's "Rare requests" reads as if that's always caught. With payments at 0.5% of 24,000 real requests, a test of 1,999 with none passes, and one of 2,000 fails. At 1%, naming "pay" catches a test of 999 that otherwise passes.
- **A named operation can be crammed into a tenth of the test.** Real has one payment every ten seconds for 2,400 s, among ten requests a second. A test with one in each of its first 240 seconds, and none after, passes with "pay" named.
- **Accepting every trait doesn't help a short stress test** (NOTES.md's open question). R's requests sent in 24 s still fail.
- These limits in README.md are as it says, and each test passes: one that stalls for good after 30 s; one at a tenth of the rate, with bursts and the rate accepted; one that loops 40 times over 2,400 keys that real traffic never repeats; one with a single payment in place of 120; and one with a fifth of the writes of an incident that reaches into two slices.

## 2027-01-09, a second look, of c7c9321
The code is the same as above, so those findings stand. I looked where that review didn't, mostly from Python. These held up:
- The gaps of all the traits but the rate, against my own sums, on 100 random pairs of recordings of equal length (2,000 to 6,000 events), and with the sides swapped.
- The ticket's case 3 from Go, Rust and C, and many callers at once from Go and Python.
- Times across a change of daylight saving, wide and right-to-left-override names in the text, and sizes that are all multiples of 2^32. Times with no zone, keys that aren't UTF-8 and mistyped options are refused plainly.
- README.md's rate of false alarms, on my own copy of the demo's shop. A faithful generator passed 100 runs of 100 at full length. At an eighth, no trait was unrealistic in more than 6, and 89 passed.

JavaScript and wasm are still untried.

### Bugs
Options and requests are as in the review above, unless it says otherwise.

**1. Hot keys at the start or end of a test count half if it's a little longer than the recording, so it can pass.**
- Input: real is R, with a new key for every request. Generated is real and then 9 more seconds at the same rate, whose 900 requests go round ten other keys.
- Right answer: popularity and repetition are too easy, and the report fails. README.md says that the gap is the share of traffic that differs. That's 3.6% here (`profile` counts 890 repeats in 24,900 requests, and real has none), and 2% is allowed. NOTES.md compares these traits over stretches, but doesn't say that some requests count less than others.
- It gave `realistic  1.85%  2.00%` for both, and passed. It does the same with the 900 requests first. With them in the middle it fails at 3.70%, and so does the original test with its first 9 seconds, which are faultless, cut off.
- What's missed grows with what's allowed. With `negligible_gap` at 10, a test that ends with 4,800 such requests passes at 9.97%. With them in the middle it's 19.95%.

**2. From Python, reading a large report by `finding_of` takes minutes.**
- Input: 300 requests for each of 2,000 operations, taken in turn at 100 a second, compared with themselves with all of them named. Then call `report.finding_of(name, kind)` once for each name's six findings.
- Right answer: a few seconds at most, since `compare` took 4.5 s and putting `report.findings` in a dict takes 6 ms. README.md advises few names, but it gives a time for a thousand, and this is the call that it shows for reading them.
- The lookups took 305 s. They took 45 to 63 s for 1,000 names, 4 s for 300, and 0.5 s for 100.

Bug 1 of the review above shows in bursts too. Against R, a test of 120 requests in its first second and 10 in each of the next 999 reads `bursts  too hard  98.81%  2.00%`.

### For the owner to decide
These follow the written rules, but each could hurt a user.
- **A generator that loses its sessions passes,** and "What a pass doesn't show" doesn't say so. Real is R as 6,000 sessions of login, view, add and pay. The test keeps 30 of them and gives every other request a session of its own, so it has 90 pairs against 18,000. Session order has a gap of 0.00%, and the report passes even with all four operations named. On the shop, a test that broke up three sessions in four passed 20 runs of 20.
- **A flat test passes against regular spikes if it's short.** Real has 10 requests a second for an hour, and 300 in second 60 of every 120, which is a fifth of its traffic. A flat 10 a second is too easy if it runs for 120 s or 600 s, but for 30 s or 60 s it's realistic, and not unknown.
- **One large request stands in for all of them.** Real is R, where every 50th request has size 100,000,000 and the rest have 1,000. A test with one of those in place of 480 passes, with under 0.3% of the bytes.
- **A report with no findings passes.** From Go, a refused `Compare`, as with `Options{}`, returns one beside its error. So a caller that drops the error gets `true` from `Passes()`.
- **With very many operations, an example can say nothing.** If each of R's requests has its own operation, as with raw URLs, and the test has others, it reads "requests that are /p/0 are 0.00% of generated, 0.00% of real".
- The remaining limits in README.md are as it says. Bursts of 1 s pass for bursts of 30 s, payments for untouched keys pass for payments for keys that were just viewed, and a faithful timer's spike that an interval's edge cuts in two is "too easy" by 55.00%.
