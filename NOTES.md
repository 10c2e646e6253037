# Notes

## Open questions
- **Is session order too easy if a test has lost its sessions, but by no more than is allowed?** That takes an allowed gap of 50% or more. If the pairs that are left differ by more still, it's called "different" for now, since rule 20 says that a trait never leans a way in which it's within what's allowed. It fails either way, and the text gives both figures.
- **Should a repeat count when it spans the cut between two pieces of the longer side?** That only arises from twice the shorter side's length up. For now it doesn't, though every request still counts once. Counting it would give a gap to a test that replays the recording several times with new keys, which has none.

## Rules that must always hold
1. Consistently renaming keys or sessions changes no result.
2. A recording always matches itself: it has no gap and no unrealistic trait. If it's tiny, or a named operation is rare in it, rule 4 wins and those traits are unknown.
3. Operation pairs are counted exactly, and never across sessions.
4. A trait with too few observations is unknown, and neither it nor its report passes, even if the trait is accepted.
5. The number of other keys between two uses of a key is exact.
6. A gap is judged against the variation among slices of the real recording, but no amount of variation lets a huge gap pass.
7. The most unrealistic trait is listed first.
8. A test at 70% of the real rate or less never passes at the default options, however its idle time is placed between its first request and its last.
9. Idle time costs no time or memory.
10. Other traffic can't hide a named operation's flaws: its popularity, repetition, bursts and sizes are exactly those of its requests alone.
11. Naming operations changes none of the whole traffic's seven findings, so it never turns a failing report into a pass.
12. Rules 1 to 7, 18, 20 and 21 hold of a named operation's findings too.
13. Accepting a trait changes no verdict, evidence or rank.
14. A report never passes with a finding that isn't realistic in a trait that isn't accepted.
15. Accepting more traits never turns a pass into a failure.
16. A finding is marked as accepted exactly when it would have failed the report and now doesn't. So a realistic one never is.
17. A test with half of the real pairs per request or fewer never passes at the default options.
18. In popularity and repetition, every request of the longer side counts equally, whichever side that is. None counts less for being near the start or the end.
19. A faithful generator is flagged no more often than README.md says.
20. Without an omission, an unrealistic trait never leans a way in which it's within what's allowed.
21. An example never contradicts its verdict.

## Other rules
- Events at the same time happened in the order given.
- Any text is a name, so events whose session or key is empty share one session or key.
- Burst intervals are fixed, and start at a recording's first event, or for a named operation at its own first request. Each counts in proportion to its requests. Loads are compared as they are, and not as multiples of a side's average.
- Slices hold equal numbers of observations, and overlap where those don't divide evenly.
- The variation is the largest gap of any slice, after leaving out the worst one in eight.
- A slice's rate runs from its first busy interval to its last. Its gap is from the whole recording's rate, and counts even within a tenth.
- A named operation's share has the slices of the operation mix. A slice's gap is from the whole recording's share, and counts even within a tenth.
- A named operation's pairs are those of the whole sessions in which it's first or second. A pair of it with itself counts once. They're sliced, and their kinds are counted, without the other pairs.
- If a test has lost its sessions, session order only has an example if the pairs that are left differ by more than is allowed too.
- The allowed gap goes no more than halfway from the variation to 100%, unless `negligible_gap` is larger.
- In popularity and repetition, the longer side is measured as an average stretch that's as long as the shorter side. The other traits use each side whole.
- For that, it's cut into a piece for each whole stretch that fits, and they're equal to within a request. A run of a key's uses counts by the places that it could have in a stretch, over those that it could have in its piece. A repeat from one piece to the next isn't seen.
- Examples are of that average stretch too. So ten keys that are hot for only a part of a piece can show as its top six.
- Ranks, reuse distances, loads and sizes that are within a tenth of each other count as the same.
- If the widest difference in only one direction is more than is allowed, the trait leans that way. If both are, the highest difference on the scale that's over half of what's allowed decides. So a steady load is too easy in bursts, though it's above the real lulls. Popularity or repetition is then also too easy if its widest difference on the easy side is larger than its widest on the hard side.
- The example follows the lean, so with an omission in sizes or bursts it's from the easy side, or absent if that has no difference to show. The report also gives the widest difference in the other direction (`opposite`), if that's more than is allowed.
- Real traffic has something regularly if it's in more than half of the slices, and should come up ten times in a stretch as long as the shorter side. With more than eight kinds of operation, or of pair, it's one more time for each doubling, so 21 times for 10,000 kinds.
- Findings are listed as unrealistic, then unknown, then realistic, and within each by the gap as an exact multiple of what's allowed. A trait with too few observations counts as having no gap, and an omission doesn't add to a gap.
- On a tie, the whole traffic's findings come first, and then the operations', by the UTF-8 bytes of their names. Those of one operation, or of the whole traffic, go in the order: share or operation mix, session order, popularity, repetition, bursts, sizes, rate.
- In an accepted trait, a finding that's unknown because the real recording varies too much is accepted, as a larger gap would be. Its row says "unknown (accepted)".
- No operation's name can control the terminal: the text replaces its control characters. A finding has the name as it was given.
- Percentages are rounded down to two places. The text rounds a rate to three significant digits, or to a whole number if it's 100 or more.
