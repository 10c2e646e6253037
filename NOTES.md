# Notes

## Rules that must always hold
They hold of a named operation's findings too, except for 7 and 8, which are about the whole traffic.

1. Consistently renaming keys or sessions changes no result.
2. A recording always matches itself: it has no gap and no unrealistic trait. If it's tiny, or a named operation is rare in it, rule 4 wins and those traits are unknown.
3. Operation pairs are counted exactly, and never across sessions. The number of other keys between two uses of a key is exact too.
4. A trait with too few observations is unknown, and neither it nor its report passes, even if the trait is accepted.
5. A gap is judged against the variation among slices of the real recording, but no amount of variation lets a huge gap pass.
6. The most unrealistic trait is listed first.
7. A test at 70% of the real rate or less never passes at the default options, however its idle time is placed between its first request and its last.
8. A test with half of the real pairs per request or fewer never passes at the default options.
9. In popularity and repetition, every request of the longer side counts equally, whichever side that is. None counts less for being near the start or the end.
10. No finding points the wrong way. Its example never contradicts its verdict, and without an omission, an unrealistic trait never leans a way in which it's within what's allowed.
11. Other traffic can't hide a named operation's flaws: its popularity, repetition, bursts and sizes are exactly those of its requests alone.
12. Naming operations changes none of the whole traffic's seven findings, so it never turns a failing report into a pass.
13. Accepting a trait changes no verdict, evidence or rank. It only marks the findings in that trait that would have failed the report and now don't. So a realistic finding is never marked, a flaw in any other trait still fails the report, and accepting more traits never turns a pass into a failure.
14. A faithful generator is flagged no more often than README.md says.
15. Idle time costs no time or memory.

## Other rules
**Observations**
- Any text is a name, so events whose session or key is empty share one session or key.
- Burst intervals are fixed, and start at a recording's first event, or for a named operation at its own first request. Each counts in proportion to its requests. Loads are absolute, and aren't multiples of a side's average.
- A named operation's pair with itself counts once. Its pairs are sliced, and their kinds are counted, without the other pairs.
- Ranks, reuse distances, loads and sizes that are within a tenth of each other count as the same.

**Variation**
- Slices hold equal numbers of observations, and overlap where those don't divide evenly.
- The variation is the largest gap of any slice, after leaving out the worst one in eight.
- For a rate or a share, a slice's gap is from the whole recording's figure, and counts even within a tenth. A slice's rate runs from its first busy interval to its last.
- The allowed gap goes no more than halfway from the variation to 100%, unless `negligible_gap` is larger.

**The longer side**
- Only popularity and repetition measure it as an average stretch. For that, it's cut into a piece for each whole stretch that fits, and the pieces are equal to within a request.
- A run of a key's uses counts by the places that it could have in a stretch, over those that it could have in its piece. So in an example, ten keys that are hot for only a part of a piece can show as its top six.
- A repeat that spans the cut between two pieces doesn't count as a repeat, though both of its requests count. That keeps a test that replays the recording several times, with new keys each time, from having a gap.

**Which way a trait leans**
- Without an omission, popularity, repetition, bursts and sizes lean the only way in which their widest difference is more than is allowed. If it's more in both directions, the highest difference on the scale that's over half of what's allowed decides. So a steady load is too easy in bursts, though it's above the real lulls. Popularity or repetition is then also too easy if its widest difference on the easy side is larger than its widest on the hard side.
- The example follows the lean, so with an omission in sizes or bursts it's from the easy side, or absent if that has no difference to show. The report also gives the widest difference in the other direction (`opposite`), if that's more than is allowed.
- If a test has lost its sessions, session order only has an example if the pairs that are left differ by more than is allowed. If they do, and there's no omission and the loss is within what's allowed, it's different and not too easy, and the text gives both the loss and the example.

**Omissions**
- Real traffic has something regularly if it's in more than half of the slices, and should come up ten times in a stretch as long as the shorter side. With more than eight kinds of operation, or of pair, it's one more time for each doubling, so 21 times for 10,000 kinds.

**The report**
- Findings are ranked by the gap as an exact multiple of what's allowed. A trait with too few observations counts as having no gap, and an omission doesn't add to a gap.
- On a tie, operations go by the UTF-8 bytes of their names. The findings of one operation, or of the whole traffic, go in the order: share or operation mix, session order, popularity, repetition, bursts, sizes, rate.
- An accepted finding that's unknown because the real recording varies too much has "unknown (accepted)" in its row.
- The text replaces the control characters in an operation's name. A finding has the name as it was given.
- Percentages are rounded down to two places. The text rounds a rate to three significant digits, or to a whole number if it's 100 or more.
