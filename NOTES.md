# Notes

## Open questions
- **Does a tiny recording match itself?** SPEC.md says both that a recording always matches itself and that a trait with too few observations can't pass. Here the second wins: against itself a recording has no gap and no unrealistic trait, but a trait with too few observations is still unknown.
- **Are sizes judged?** SPEC.md takes them as input and doesn't list them among the traits. They're a sixth trait here, since tiny payloads make a test too easy.
- **Should a test at the wrong request rate fail?** SPEC.md doesn't list the rate as a trait. Bursts compare the loads of busy intervals, so twice the real load is too hard, but idle intervals aren't seen. A generator that runs at the real rate for one second in each minute passes all six traits. The alternative is a seventh trait for the rate, which would also count the pauses in a real recording.
- **Should a long test that replays the same keys fail?** It's compared in stretches as long as the real recording. So 5,000 keys that never repeat in the recording can be looped over all day, and that passes. Likewise a very short test passes repetition without a single repeat. The alternative is to call popularity and repetition unknown when the two lengths are far apart.
- **Which way do keys lean when they're off in both directions?** The top of the scale decides, as for loads and sizes. So a generator that sends 75% of its requests to ten records, and the rest to fresh ones, is too hard, though the report shows the ten records too. The alternative is for the larger difference to decide popularity and repetition.
- **Should bursts be counted in a sliding interval?** Fixed ones can cut every spike of periodic traffic in two. With a 200 ms spike every ten seconds, a recording is too easy against itself by 100% once its first half spike is dropped. A sliding interval would mend that, and change every burst figure.
- **Should a rare but costly kind of request count for more?** Gaps are shares of all traffic. One token payment passes where 0.8% of real requests are payments, and five keys pass where real traffic has those five and 0.5% of cache misses. A total omission is caught, but ranks by its small gap. The alternative is to judge each kind by its ratio to the real share.
- **How much may an incident excuse?** The worst slice in eight is left out, but an incident that straddles two slices still sets the variation. In one trial that let 30% of writes pass for a usual 10%. Leaving out two in eight would stop it, and raise more false alarms.

## Rules that must always hold
1. Consistently renaming keys or sessions changes no result.
2. A recording always matches itself.
3. Operation pairs are counted exactly, and never across sessions.
4. A trait with too few observations is unknown, and neither it nor its report passes.
5. The number of other keys between two uses of a key is exact.
6. A gap is judged against the variation among slices of the real recording, but no amount of variation lets a huge gap pass.
7. The most unrealistic trait is listed first.

## Other rules
- Events at the same time happened in the order given.
- Any text is a name, so events whose session or key is empty share one session or key.
- Burst intervals start at a recording's first event, and each counts in proportion to its requests.
- Slices hold equal numbers of observations, and overlap where those don't divide evenly.
- The variation is the largest gap of any slice, after leaving out the worst one in eight.
- The allowed gap goes no more than halfway from the variation to 100%, unless `negligible_gap` is larger.
- Popularity and repetition are compared over stretches as long as the shorter side. The other traits use each side whole.
- Ranks, reuse distances, loads and sizes that are within a tenth of each other count as the same.
- If generated traffic is off in both directions, the top of the scale decides. A steady rate is too easy, though it's above the real lulls. The report also gives the widest difference in the other direction (`opposite`), if that's more than is allowed.
- Real traffic has something regularly if it's in more than half of the slices, and should come up ten times in a stretch as long as the shorter side. With more than eight kinds of operation, or of pair, it's one more time for each doubling, so 21 times for 10,000 kinds.
- Findings are listed as unrealistic, then unknown, then realistic, and within each by the gap as an exact multiple of what's allowed. A trait with too few observations counts as having no gap, and an omission doesn't add to a gap.
- Percentages are rounded down to two places.
