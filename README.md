# realism
This Stet package tells you whether a load test is like your real traffic, and where it's too easy. A generator can match the real request rate while it asks for the same ten records all day, and this is what catches it.

You give it two lists of requests, one recorded and one generated. It compares them in seven traits: the mix of operations, their order in a session, how popular the keys are, how soon keys repeat, bursts, sizes and the rate. It returns a report that lists the least realistic trait first.

## Comparing a test with a recording
Make a project, and add this package to it:

```sh
stet new check tool empty
cd check
stet add PATH/TO/THIS/FOLDER local/realism
```

Put this in src/main.stet, and run it with `stet run`. It needs no files, since it makes up both sides.

```stet
import local/realism

// Seven users send ten requests a second for five minutes, and go round this many records.
fn traffic(records: Int) -> List<realism.Event> {
  List.filled_by(3000, at => realism.Event {
    time: Moment.from_ms(at * 100),
    session: "user {at % 7}",
    operation: "read",
    key: "record {at % records}",
    size: 512,
  })
}

fn main() {
  report = realism.compare(real: traffic(200), generated: traffic(10))
  Console.print("{report}")
  Console.print(if report.passes() { "It passes." } else { "It fails." })
}
```

It prints:

```text
trait          verdict       gap  allowed
repetition     too easy   99.66%    2.00%
popularity     too easy   94.50%    2.00%
operation mix  realistic   0.00%    2.00%
session order  realistic   0.00%    2.00%
bursts         realistic   0.00%    2.00%
sizes          realistic   0.00%    2.00%
rate           realistic   0.00%    2.00%

repetition:  hits in an LRU cache of 10 keys are 99.66% of generated, 0.00% of real
popularity:  requests for the top 10 keys are 100.00% of generated, 5.00% of real
It fails.
```

Each row is a **finding**. Its **gap** is the share of the traffic that differs. What's **allowed** depends on the **variation**, which is how much slices of the real recording differ from their average. A trait with a larger gap is unrealistic, and the lines below the table give an example of why. A trait with too few observations is unknown, and fails the report too.

You can also [name an operation](#judging-an-operation-on-its-own) to have it judged on its own, and [accept a trait](#accepting-a-difference-that-you-made-on-purpose) that you changed on purpose. For a larger example, `stet run demo/main.stet` in this folder checks a naive generator and a faithful one against a made-up shop.

### Using your own recordings
Write each side as a CSV file with these five columns. A time is in RFC 3339, a size is a whole number, and the rest are any text. The key says which record a request is for.

```csv
time,session,operation,key,size
2027-01-09T12:00:00.250Z,ann,view,product 17,1800
2027-01-09T12:00:01.100Z,ann,pay,order 5,640
```

At the default options, the real file needs requests in at least 240 different seconds, and the generated one in 30. Save them as real.csv and generated.csv in the project's folder, and add `may read real.csv, generated.csv` to package.stet, above `may run nothing`. This program then compares them, and exits with 1 if the test fails:

```stet
import csv
import io
import local/realism

data Row { time: Moment, session: Text, operation: Text, key: Text, size: Size }
Row is csv.Csv

fn events(path: Path) -> List<realism.Event> {
  csv.decode<Row>(io.read_text(path), ',').map(row => realism.Event {
    time: row.time,
    session: row.session,
    operation: row.operation,
    key: row.key,
    size: row.size,
  })
}

fn main() -> u8 {
  report = realism.compare(events("real.csv"), events("generated.csv"))
  Console.print("{report}")
  if report.passes() { 0 } else { 1 }
}
```

## What's proved
These rules hold for every call of `profile` or `compare` that returns, whatever order its events are in. They cover a named operation's findings as well as the whole traffic's. proved.stet states them under the same headings, and meaning.stet defines what they count.

**Measuring is only tested.** No proof says that a gap or a variation is the right size, or that an omission is found. So it isn't proved that a bad generator fails, even one that asks for ten records all day, except where a rule below says so.

**Names and counts**
- Consistently renaming keys or sessions changes no profile and no report.
- Against itself, a recording has no gap, and every finding with enough observations is realistic.
- A profile counts each pair of operations exactly, and never across sessions. Its `repetition.at_most(n)` is exactly the number of requests that repeat a key after at most n different other keys. That a report compares those same pairs and repeats is only tested.
- A finding's counts of observations are exact. So are the counts in its `rates` or `shares`.
- Slicing gives at least as many slices as the options ask for (slices.stet).

**What can't pass**
- A report passes exactly when each finding is realistic or accepted (report.stet).
- A finding is realistic only if its gap is within `max_passing_gap`, and also within twice the variation or `negligible_gap`.
- A finding with too few observations is unknown, and its report fails, whatever is accepted. So a report fails if either side lacks a named operation.
- A test fails if it has 70% of the real rate or less, or 70% of a named operation's real share or less. That needs `max_passing_gap` to be under 30, and that trait not to be accepted. A rate is the average from a side's first request to its last, so a test that stalls for good can still pass, and one stray early or late event in the recording lowers the real rate.
- A test fails if its pairs per request are half of the real ones or fewer. That needs `max_passing_gap` to be under 50, and session order not to be accepted.

**The report**
- It has the whole traffic's seven findings and each named operation's six, once each, and no others.
- Unrealistic findings come first, then unknown ones, then realistic ones. Within each group, the gap that's the largest multiple of what's allowed comes first. On a tie, the whole traffic's come first, and then the operations', by name.
- The first finding that isn't accepted, if there is one, is realistic exactly when the report passes.
- An unrealistic rate or share is too easy if it's lower than the real one, and too hard if it's higher.
- If popularity, repetition, bursts or sizes are unrealistic, the example's two figures differ the way that the verdict says, and those of `opposite`, which is the "but" line, differ the other way. Without an omission, there's always an example, and its figures differ by more than is allowed. Which way wins when both are that far off is only tested, and so is which way session order is off.

**Named operations**
- An operation's popularity, repetition, bursts and sizes are exactly the findings that its requests alone would get.
- Naming operations changes none of the whole traffic's findings, so a report that fails with no names fails with any. That naming one operation doesn't change another's share or session order is only tested.

**Accepted traits**
- A finding is accepted exactly when its trait is, it isn't realistic, and it has enough observations. So a report never passes with an unrealistic or unknown finding in a trait that you haven't accepted.
- Accepting traits changes nothing in the findings, or their order, but `is_accepted`. The order and repeats of the accepted traits change nothing at all.
- Accepting more traits never turns a pass into a failure.

## What's only tested
- Every part of every finding is compared with a slow, plain model, on random traffic, options, named operations and accepted traits: the gap, the variation, what's allowed, the examples, the rates, the shares, the lost sessions, the omission, the verdict, which way it's off and whether it's accepted. The model is tests/helpers/plain.tests. Its recordings have up to 200 events, and longer ones are tried with generators that have known flaws.
- Which way a trait is off, and that the report shows both directions, are tested on sizes that are built from a known answer. Which way popularity and repetition are off is tested on drawn cycles of hot and fresh keys. That chance alone omits nothing is tested with up to 30,000 kinds of item.
- That hot or replayed keys count no less at the start or the end of the longer side is tested on drawn lengths and places. So is that going round the same keys for longer makes no gap.
- The report's text is only tested, including its "(accepted)" mark and that no name in it can control the terminal. So is `percentile`, and that moving the dates, or reordering or repeating the named operations, changes no report.
- The rest of a profile is compared with plain counts: its events, sessions, keys, operations, popularity, bursts and sizes. Its duration is tested on examples.
- The examples at the top of this page are run as they're shown, by test/readme.sh.
- That no call panics is tested on generated events and options, and on a million events a side, with and without centuries of idle time, and with a thousand named operations. Indexes and arithmetic are checked at run time, and so are the limits on options.

The thresholds are rules of thumb and not significance levels: on the demo's shop, a faithful generator was flagged in none of 100 runs at the recording's own length, and for any one trait in up to 6 of 100 at an eighth of it.

## What a pass doesn't show
A test can pass and still be unrealistic, because a pass doesn't show any of these things.

- **That anything was compared.** A report with no findings passes. A Go caller gets one by dropping the error of a refused comparison, so always check that error.
- **Anything about an accepted trait.** It can be off by any amount, in either direction. If you accept the rate to run at twice the real one, a test at a tenth of it passes too, so read that finding yourself.
- **Idle time before the first request or after the last.** The events don't show it, so a generator that stalls for good is judged on the part that it ran.
- **The real rate, if the recording has a stray event.** One stray early or late real event lowers the real rate and widens what's allowed, so a much slower test can pass. Trim the recording first.
- **Spikes that are further apart than the test is long.** A flat test can pass if it's shorter than the time between real spikes.
- **Reuse of keys over a longer run than the shorter side.** A short test says nothing about a long one, and a long test can pass by replaying the same keys. A side that's at least twice as long as the other is cut into pieces, and a repeat from one piece to the next isn't seen.
- **How long a burst lasts.** Thirty busy seconds in a row count the same as thirty apart, so compare again with a longer `burst_interval`. Do that too for brief spikes on a timer, which an interval's edge can cut in two and so cause a false alarm.
- **That every session was kept.** A test with anything over half of the real pairs per request has no gap for those that it lost.
- **Rare requests.** A difference in up to 2% of the traffic passes, however costly those requests are, unless you name their operation, or real traffic has them regularly and they're left out altogether. The same goes for 2% of a named operation's own requests.
- **That every operation is there.** An unnamed operation can be left out if it's in only half of the slices, or if it's rare and the test is short. Name it to be sure.
- **When a named operation runs.** It has no rate of its own, so it can be crammed into a part of the test.
- **How many very large requests there are.** If they're rare, one very large request can stand in for all of them.
- **Other operations' uses of a named operation's keys.** Its repetition doesn't see them, so a payment for a product that was just viewed counts the same as one for a product that nobody has touched.
- **A gap that an incident excuses.** The worst slice in eight is left out of the variation, but an incident that reaches into two slices can still widen what's allowed. Compare with a part of the recording that has none.

Each name is also six more chances of a false alarm, so name the costly operations and not all of them.

With an operation for every URL, an example can read 0.00% against 0.00%, so group such operations first.

## The calls
| Call | What it does |
|-|-|
| `compare(real, generated, options)` | It returns a `Report`, whose `findings` are ranked with the most unrealistic first. The options can be left out. |
| `report.passes()` | It says whether every finding is realistic or accepted. One with too few observations never passes. |
| `report.finding(:bursts)` | It returns one trait's verdict, counts of observations and evidence, for the whole traffic. |
| `report.finding_of("pay", :bursts)` | It returns the same for a named operation, or none if the report has no such finding. A script that reads many should [index them](#from-a-script). |
| `profile(events)` | It returns one recording's exact counts. For example, `.repetition.at_most(99)` is the hits of an LRU cache of 100 keys. |

Events can be in any order, but those at the same time are taken in the order given. So reverse a newest-first log with tied times first, or its tied requests are read backward. The two sides needn't share a length, dates, keys or sessions, but an operation needs the same name in both.

It all happens in memory. Comparing a million events with another million takes under a second, or about three if no operation, key or size ever repeats. Idle time costs nothing, even years of it. Naming all of a thousand operations in those events takes about four seconds.

## How a trait is judged
| Trait | What's compared | One observation is |
|-|-|-|
| operation mix | each operation's share | an event |
| session order | each pair of operations that follow each other in a session | a pair |
| popularity | the share of requests for the top n keys | an event |
| repetition | how many different other keys pass between two uses of a key | an event |
| bursts | how many requests share a request's second | a second with any requests |
| sizes | the share of requests up to each size | an event |
| rate | the requests per second, idle seconds included | a second with any requests |

The **gap** is the share of traffic that differs, from 0 to 100%. The real recording is also cut into slices, and the **variation** is how far those stray from their average. Twice the variation is **allowed**. The verdict is:
- **unrealistic** (too easy, too hard, or just different) if the gap is larger than that. A trait is also too easy if the generator never produces an operation, a pair, a load or a size that real traffic regularly has.
- **unknown** if there are too few observations, or if the gap is large but the real recording varies as much. A whole day often does that to bursts and the rate, so compare with its busiest hour. Steady traffic can do it too, if either side is short or there are many operations, and then it takes more events.
- **realistic** otherwise.

A longer side has more keys and more repeats. So in popularity and repetition, it's measured as an **average stretch** that's as long as the shorter side, and an example's figures are that stretch's. Every request counts equally, wherever it is.

A test has **lost its sessions** if its pairs divided by its requests are half of the real figure or less. Session order's gap is then at least how far it falls short, as a share of the real figure, and it's too easy if that's more than is allowed. This is for the whole traffic only, and too few observations still come first. Its evidence has both figures as `lost_sessions`, and the text gives them:

```
session order:  requests that continue a session are 0.37% of generated, 75.00% of real
```

The rule is a simple one, because a short test cuts sessions too. So **a smaller loss can pass, and a test that's much shorter than a real session can fail,** however faithful it is.

A side's **rate** is its requests divided by its seconds, from its first request's to its last's, both included. The gap is how far the lower rate falls short of the higher, as a share of the higher, so half the rate is 50%. There's no gap if the higher is at most a tenth above the lower. An unrealistic rate is too easy if it's the lower, and too hard if it's the higher, and it has no omissions. Its evidence has the exact `rates` in place of an example, and the text gives both:

```
rate:  requests per 1s are 0.172 in generated, 10 in real
```

NOTES.md has the finer rules.

## Options
Pass these as `realism.Options { slices: 12 }`. A comparison is refused unless `slices` is at least 2, `min_observations` is at least 1, `burst_interval` and `negligible_gap` are above zero, and `negligible_gap` is no larger than `max_passing_gap`.

| Option | Default | Meaning |
|-|-|-|
| `slices` | 8 | How many slices to cut. There are more if the generated traffic is shorter than one. |
| `min_observations` | 30 | What a trait needs in each slice, and in the generated traffic. So bursts and the rate need 240 busy seconds of real traffic. |
| `burst_interval` | 1s | The "second" for bursts and the rate. Shorten it to see briefer spikes, but not below the step of either side's clock. |
| `negligible_gap` | 2 | A gap that's always allowed, in percent. |
| `max_passing_gap` | 25 | A larger gap never passes. |
| `operations` | none | The operations to judge on their own too. Their order, and any repeats, change nothing. |
| `accepted` | none | The traits whose differences don't fail the report. Their order, and any repeats, change nothing. |

## Judging an operation on its own
Browsing can drown out the few requests that lock rows and fall over. Name those operations, exactly as the events do:

```stet
report = realism.compare(real, generated, realism.Options { operations: ["pay"] })
if report.finding_of("pay", :popularity) is some(finding) { Console.print("{finding.verdict}") }
```

Each name adds six findings, which have it as their `operation`. They're judged with the same options and ranked with the whole traffic's seven, and the report passes only if they all do. If payments are 1% of the requests, and a test sends them all for one key, the text has, in part:

```
trait                 verdict       gap  allowed
repetition of pay     too easy   99.58%    2.00%
popularity of pay     too easy   90.00%    2.00%
repetition            realistic   0.99%    2.00%
popularity            realistic   0.70%    2.00%

repetition of pay:  hits in an LRU cache of 1 key are 99.58% of generated, 0.00% of real
popularity of pay:  requests for the top 1 key are 100.00% of generated, 10.00% of real
```

| Finding | Ask for it by | What's compared |
|-|-|-|
| popularity, repetition, bursts and sizes | those traits | the same as if both sides had only the operation's requests |
| session order | `:session_order` | the pairs of the whole sessions that the operation is in, as first or second |
| share | `:operation_mix` | the operation's fraction of each side's requests |

A **share** has the observations and slices of the operation mix, which are all the requests. The gap is how far the lower share falls short of the higher, as a part of the higher, so 0.5% against 1% is 50%. There's no gap if the higher is at most a tenth above the lower, or if both are zero. An unrealistic share is too easy if it's the lower, and too hard if it's the higher, and it has no omissions. Its evidence has the exact `shares` in place of an example, and the text gives them:

```
share of pay:  60 of 24,000 generated requests and 240 of 24,000 real ones
```

An operation has no rate of its own. Its other findings need as many observations as the whole traffic's do, so by default it needs 240 busy seconds of its own in the real recording, and 30 in the test. A name that either side lacks is no error, but it has too few, so a misspelled name can't pass.

## Accepting a difference that you made on purpose
A stress test at twice the real rate always fails on bursts and the rate. Accept those traits, and the report fails only on the flaws that you didn't intend:

```stet
report = realism.compare(real, generated, realism.Options { accepted: [:bursts, :rate] })
for finding in report.findings {
  if finding.is_accepted { Console.print("{finding.kind.title} differs, as intended") }
}
```

An accepted trait is still judged, ranked and explained, so a report can pass though its first finding is unrealistic. This one passes, and its text has, in part:

```
trait          verdict                  gap  allowed
bursts         too hard (accepted)  100.00%    2.00%
rate           too hard (accepted)   50.00%    2.00%
operation mix  realistic              0.00%    2.00%

rate:    requests per 1s are 200 in generated, 100 in real
```

A finding `is_accepted` if it would have failed the report and now doesn't, so a realistic one never is. That covers a difference in either direction, an omission, and a gap that's unknown because the real recording varies as much. It covers the whole traffic's finding and each named operation's, and a share goes with `:operation_mix`.

**A finding with too few observations still fails the report,** even in an accepted trait, so an empty test or a misspelled operation can't pass. If a fast test is over in under 30 busy seconds, run it for longer, or lower `min_observations` or `burst_interval`.

## From a script
`stet build --lib python -o dist/python` builds it for Python, which test/hosts.sh shows in use.

**Outside Stet, each call of a report's method copies the whole report.** With a thousand named operations, one call of `finding_of`, `finding` or `passes` takes about 8 ms from Python, so looking up all 6,000 findings that way takes most of a minute. Twice the names take four times as long. To read many findings, index them once, which takes about a millisecond:

```python
findings = {(each.operation, each.kind): each for each in report.findings}
print(findings["pay", Trait.popularity].verdict)
print(findings[None, Trait.bursts].verdict)  # The whole traffic's has no operation.
```

## Finding your way in the code
- realism.stet has all that callers can use, and proved.stet has the laws.
- comparison.stet puts a report together from mix_findings.stet, scale_findings.stet and ratio_findings.stet. They all reach a verdict by the steps in judging.stet, and leaning.stet says which way a trait is off.
- A module's own tests are beside it, so leaning.tests has those of leaning. The others are in tests/, in a file that's named for their rule.
- To check a change, run `stet prove --thorough` and then `stet test --thorough --scripts`.
