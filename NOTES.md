# Notes

## Open questions about the spec
1. What should a note get that's only 3 dB too loud, but clips to its very end? The ticket says both
   that it must be measured, and that a clipped note gets its true stiffness or a refusal. With few
   partials and a slow fade, clipping's tones take its stiffness to about 0, so it's refused. That was
   about one in forty of random notes of 1 to 3 s, some of which hardly faded.
2. Is a note an octave lower, whose odd partials are 40 dB down, a wrong key or a note under hum? The
   samples are the same. The ticket says that such faint tones mustn't get a note refused, so it's
   measured as the key that was asked for.

## Rules that must always hold
1. The arithmetic never overflows, even on full-scale input.
2. The spectrum agrees with a slow, direct transform to within the rounding error that README.md
   states.
3. The values are scaled down only when a stage could overflow, and no further than it needs. A
   stage could overflow if the largest value in the buffer, times the most that such a stage can
   multiply a value by, wouldn't fit in a word. The stage isn't tried first, so it may scale values
   that would just have fitted.
4. On a clean note of 16 periods or more, whose partials each fade by at most 30 dB, a partial is
   measured to within a hundredth of a bin if, at the middle of the note:
   - it's within 40 dB of the strongest, or if the note lasts 64 periods, 70 dB with no quiet beside
     it and 60 dB with some, and
   - its amplitude is at least 2,000 / √N steps of a sample, in a note of N samples, and at least
     1.1 steps, and the strongest's is at least 100.

   A note of 16 to 17 periods beside quiet may be refused as too short. So, very rarely, may one of
   barely 16 periods with no quiet beside it, if its own end is as flat as quiet. If either is
   measured, it's that accurate. One of 17 periods is never too short, at any rate and after any
   silence.
5. An overtone that's missing or too faint is left out. None is made up, and noise gets no stiffness.
   README.md's limits say when another tone can pass for one.
6. A suggested octave is never narrower than a pure one.
7. Eighty-eight notes take seconds at most, in one working buffer, and no note affects the next.
8. The answers are the plain version's to the last bit, on any processor and any number of cores.
9. `measure` returns or fails, and never panics, whatever the recording, the pitch and the rate.
10. Someone who follows README.md in a new project can add the package and run its examples, with no
    error at any step, and no extra option, file or step.
11. In every plan, A4 is exactly as asked, each key is higher than the one before, and no octave is
    narrower than a pure one, whatever the extra stretch.
12. The readings' order changes no target and no reading's verdict.
13. Any readings, A4 and extra stretch, however odd, get a refusal or finite targets, and never a
    panic.
14. A program that gives no extra stretch builds as it did before there was one, even if it matches
    every refusal, and gets the same answers to the last digit.
15. The extra stretch changes no key's stiffness, no key's being measured or estimated, and no
    reading's verdict.
16. Within README.md's limits, steady noise before or after a note makes no difference, a clipped note
    gets its true stiffness or `:no_string_found`, and a lower key's note is refused.
17. Where a note has six loud partials, stray tones 40 dB below them neither get it refused nor move its
    stiffness by over 5%, unless they're close enough to a partial to share its peak.
18. None of that costs a clean note a partial, and `measure` keeps to its four refusals.

## Other rules that a user would notice
- The quiet that's trimmed from a recording's ends is whatever is 40 dB below its loudest moment. It's
  found in blocks of 256 samples, and then to the sample in a note of up to 64 blocks. The rest is
  padded to a power of two, which sets the width of a bin.
- If that leaves under 16 periods, the quiet is found again in spans of up to half a period, since a
  block of a very low note only shows its wave's slope. A note lasts until it's 40 dB down, so one that
  fades that far within 16 periods is too short, however long it's recorded for.
- If trimming took under two periods and left under 16, the whole recording is measured, since what
  it took may have been a lull in the wave. But the note is too short if an end, of over a 64th of
  the recording, is 20 dB flatter than the wave a period further in. That's quiet, and not a lull.
  In a note of barely 16 periods and under 250 samples, a lull is that flat about once in a million.
- Steady noise is cut from what's left. A moment is 50 ms, or two periods or 512 samples if that's
  longer. What comes before the note is cut if it lasts a moment, and is 12 dB below the loudest one.
- The floor is the level of the last eighth, or of 17 periods or a moment if that's longer. The note
  ends where it sinks to 3.5 dB above that, if it was 9.5 dB above for as long as the floor then
  lasts.
- A floor is noise if clear tones have under about a third of its power. It's hum if the note before it
  is measured, and its partials have under two thirds of the power of the tones in their range. Any
  other floor may be the string ringing on, and isn't cut.
- A note is clipped at its lowest or highest value if at least 8 samples have it, and they're over
  half of those within a 200th of its range, or within 8 steps. Its longest run of blocks without
  such a sample is measured. If that's under 16 periods, the whole is. It's then refused if a partial
  that has a say misses the string by over a twentieth of a bin plus a twentieth of the last one's
  stretch.
- Periods are counted at the pitch that the caller gives, and not at the string's own.
- A peak is clear if it's 20 dB above the median around it, within 80 dB of the strongest, and larger
  than rounding the samples could make it. A peak in the 16 bins below half the sample rate is left
  out, but still outranks a weaker one beside it.
- Of two peaks within an eighth of the pitch of each other, only the stronger counts. That may also
  happen up to a quarter apart.
- A clear partial that's beyond rule 4's limits is still listed, since it's usually nearly as good.
- A partial has to lie within 3 cents and half a bin of where the string's other partials put it.
- A peak is faint if it's over 20 dB below the sixth strongest. If six partials are found without the
  faint peaks, they alone say where the rest belong. Partial n may then be further off by twice their
  worst miss, times the cube of n over their last number.
- A partial that's over 20 dB below the sixth strongest partial is listed, but has no say in the
  pitch or the stiffness. A peak that's over 39 dB below it can't get the note refused.
- The list of partials ends at the highest one up to which at least half were found.
- A string that's right at a semitone from the given pitch, as the next key's is, may be measured or
  refused.
- A string needs three partials, or just the first two.
- A step of a sample is taken to be 1, so rule 5 is only for samples that are passed unshifted.
- A note is refused if its partials have under two thirds of the power of the peaks in their range,
  as under very loud hum, or if they look like part of a note an octave or a twelfth lower.
- A note is also refused if its partials fit another string as closely under other numbers, and that
  string either is in tune and in range too, or has more partials and fewer gaps.
- It's also refused if some lower string has all of its partials and as many again, with a peak in over
  half of its places up to the last of them.
- Stiffness runs from 0 to 0.05, which is twice a piano's stiffest. Overtones that run slightly flat
  give 0. A stiffer string is refused, and isn't reported as 0.05, so one right at the limit may be
  refused too.
- The suggested octave is 6:3 in the bass, 4:2 in the middle and 2:1 in the treble, or wherever 2:1
  is wider. A caller can ask for any of them.
- A partial's decibels are an average over the window, so one that dies quickly reads low.
- A reading whose pitch is infinite is of the wrong key, and lies infinitely many cents above its
  target.
- A reading's key is a `PianoKey`, as `key_pitch`'s is, so one outside 1 to 88 can't be made.
