# Notes

## Open questions
- **Does a tiny recording match itself?** SPEC.md says both that a recording always matches itself and that a trait with too few observations can't pass. Here the second wins: against itself a recording has no gap and no unrealistic trait, but a trait with too few observations is still unknown.
- **Are sizes judged?** SPEC.md takes them as input and doesn't list them among the traits. They're a sixth trait here, since tiny payloads make a test too easy.
- **Is the request rate judged?** Only through bursts, which compare requests per second as they are. A test that's run at twice the real rate on purpose is reported as too hard there.

## Rules that must always hold
1. Consistently renaming keys or sessions changes no result.
2. A recording always matches itself.
3. Operation pairs are counted exactly, and never across sessions.
4. A trait with too few observations is unknown, and neither it nor its report passes.
5. The number of other keys between two uses of a key is exact.
6. A gap is judged against the variation among slices of the real recording, but no amount of variation lets a huge gap pass.
7. The most unrealistic trait is listed first.
