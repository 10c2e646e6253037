# Notes

## Open questions
- **Does a tiny recording match itself?** SPEC.md says both that a recording always matches itself and that a trait with too few observations can't pass. Here the second wins: against itself a recording has no gap and no unrealistic trait, but a trait with too few observations is still unknown.
- **Are sizes judged?** SPEC.md takes them as input and doesn't list them among the traits. They're a sixth trait here, since tiny payloads make a test too easy.
- **Is the request rate judged?** Only through bursts, which compare requests per second as they are. A test that's run at twice the real rate on purpose is reported as too hard there.

## Rules that must always hold
1. Consistently renaming keys or sessions changes no result.
2. A recording always matches itself.
3. Operation pairs are counted exactly, and never across sessions.
4. A trait with too few observations is unknown, and neither it nor its report passes.
5. The number of other keys between two uses of a key is exact.
6. A gap is judged against the variation among slices of the real recording, but no amount of variation lets a huge gap pass.
7. The most unrealistic trait is listed first.

## Other rules
- Events at the same time happened in the order given.
- Any text is a name, so events whose session or key is empty share one session or key.
- Burst intervals start at a recording's first event, and each counts in proportion to its requests.
- Slices hold equal numbers of observations, and overlap a little where those don't divide evenly.
- The variation is the largest gap of any slice, after leaving out the worst one in eight.
- The allowed gap goes no more than halfway from the variation to 100%, unless `negligible_gap` is larger.
- Popularity and repetition are compared over stretches as long as the shorter side. The other traits use each side whole.
- Ranks, reuse distances, loads and sizes that are within a tenth of each other count as the same.
- If generated traffic is off in both directions, the top of the scale decides. A steady rate is too easy, though it's above the real lulls. The report also gives the widest difference in the other direction (`opposite`), if that's more than is allowed.
- Real traffic has something regularly if it's in more than half of the slices, and should come up ten times in a stretch as long as the shorter side. With more than eight kinds of operation, or of pair, it's one more time for each doubling, so 21 times for 10,000 kinds.
- Findings are listed as unrealistic, then unknown, then realistic, and within each by the gap as an exact multiple of what's allowed. A trait with too few observations counts as having no gap, and an omission doesn't add to a gap.
- Percentages are rounded down to two places.
