# Notes

## Open questions about the spec
- **When "could" a stage overflow?** We take it to mean that the largest value in the buffer, times
  the most that such a stage can multiply a value by, wouldn't fit in a word. The stage isn't tried
  first, so it may scale values that would just have fitted.
- **How small is "a small fraction of a bin"?** We take it to be a hundredth, within the limits of
  rule 4. A partial beyond them is still listed if it's clear, since it's usually nearly as good.
- **What about a string that's stiffer than 0.05?** That's twice a piano's stiffest. We refuse it, and
  don't report 0.05 in its place. So a string right at the limit may be refused.
- **Which octave should be suggested?** Tuners differ. We follow the usual practice of 6:3 in the
  bass, 4:2 in the middle and 2:1 in the treble, and a caller can ask for any of them.

## Rules that must always hold
1. The arithmetic never overflows, even on full-scale input.
2. The spectrum agrees with a slow, direct transform to within the rounding error that README.md
   states.
3. The values are scaled down only when a stage could overflow, and no further than it needs.
4. On a clean note whose partials each fade by at most 30 dB, a partial is measured to within a
   hundredth of a bin if, at the middle of the note:
   - it's within 40 dB of the strongest, or 70 dB if the note lasts 64 periods, and
   - its amplitude is at least 2,000 / √N steps of a sample, in a note of N samples, and the
     strongest's is at least 100.
5. An overtone that's missing or too faint is left out. None is made up, and noise gets no stiffness.
6. A suggested octave is never narrower than a pure one.
7. Eighty-eight notes take seconds at most, in one working buffer, and no note affects the next.
8. The answers are the plain version's to the last bit, on any processor and any number of cores.
9. `measure` returns or fails, and never panics, whatever the recording, the pitch and the rate.

## Other rules that a user would notice
- The quiet that's trimmed from a recording's ends is whatever is 40 dB below its loudest moment. The
  rest is padded to a power of two, which sets the width of a bin.
- A peak is clear if it's 20 dB above the median around it, within 80 dB of the strongest, and larger
  than rounding the samples could make it. A peak in the 16 bins below half the sample rate is left
  out, but still outranks a weaker one beside it.
- Of two peaks within an eighth of the pitch of each other, only the stronger counts. That may also
  happen up to a quarter apart.
- A partial has to lie within 3 cents and half a bin of where the string's other partials put it.
- The list of partials ends at the highest one up to which at least half were found.
- A string needs three partials, or just the first two. Two always fit exactly, so nothing checks
  that the second isn't a stray tone.
- A note is refused if its partials have under two thirds of the power of the peaks in their range,
  as under very loud hum, or if they look like part of a note an octave or a twelfth lower.
- Stiffness runs from 0 to 0.05. Overtones that run slightly flat give 0, and a stiffer string is
  refused.
- A partial's decibels are an average over the window, so one that dies quickly reads low.
