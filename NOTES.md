# Notes

## Open questions about the spec
- **When "could" a stage overflow?** We take it to mean that the largest value in the buffer, times
  the most that such a stage can multiply a value by, wouldn't fit in a word. The stage isn't tried
  first, so it may scale values that would just have fitted.
- **How small is "a small fraction of a bin"?** We take it to be a hundredth.
- **Which octave should be suggested?** Tuners differ. We follow the usual practice of 6:3 in the
  bass, 4:2 in the middle and 2:1 in the treble, and a caller can ask for any of them.

## Rules that must always hold
1. The arithmetic never overflows, even on full-scale input.
2. The spectrum agrees with a slow, direct transform to within the rounding error that README.md
   states.
3. The values are scaled down only when a stage could overflow, and no further than it needs.
4. On a clean note, each overtone is measured to within a hundredth of a bin.
5. An overtone that's missing or too faint is left out. None is made up, and noise gets no stiffness.
6. A suggested octave is never narrower than a pure one.
7. Eighty-eight notes take seconds at most, in one working buffer, and no note affects the next.
