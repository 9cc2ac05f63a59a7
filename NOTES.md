# Notes

## Rules that must always hold
1. The arithmetic never overflows, even on full-scale input.
2. Measuring and planning give an answer or a refusal, and never panic, whatever the recording, the
   pitch, the rate, the readings, the A4 and the extra stretch.
3. The spectrum agrees with a slow, direct transform to within the rounding error that README.md
   states.
4. The values are scaled down only when a stage could overflow, and no further than it needs. A
   stage could overflow if the largest value in the buffer, times the most that such a stage can
   multiply a value by, wouldn't fit in a word. The stage isn't tried first, so it may scale values
   that would just have fitted.
5. Within README.md's limits on accuracy, a clean note's partials are each measured to within a
   hundredth of a bin. One of 17 periods is never too short, at any rate and after any silence.
6. Within README.md's limits, a measurement is of the string that was asked for, and of nothing else.
   - An overtone that's missing or too faint is left out, and none is made up.
   - Noise gets no stiffness, and steady noise before or after a note makes no difference.
   - A clipped note gets its true stiffness or `:no_string_found`, and a lower key's note is refused.
   - Stray tones 40 dB below six loud partials neither get the note refused nor move its stiffness by
     over 5%, unless they're close enough to a partial to share its peak.
7. Eighty-eight notes take seconds at most, in one working buffer, and no note affects the next.
8. The answers are the plain version's to the last bit, on any processor and any number of cores.
9. No octave is narrower than a pure one, whether it's suggested or in a plan. In every plan, A4 is
   exactly as asked, and each target is finite and higher than the one before, whatever the extra
   stretch.
10. The readings' order changes no target and no verdict. The extra stretch changes no verdict, no
    key's stiffness, and no key's being measured or estimated.
11. Someone who follows README.md in a new project can add the package and run its examples, with no
    error at any step, and no extra option, file or step.

## Other rules that a user would notice

### Finding the note
- Periods are counted at the pitch that the caller gives, and not at the string's own.
- The quiet that's trimmed from a recording's ends is whatever is 40 dB below its loudest moment. It's
  found in blocks of 256 samples, and then to the sample in a note of up to 64 blocks. The rest is
  padded to a power of two, which sets the width of a bin.
- If that leaves under 16 periods, the quiet is found again in spans of up to half a period, since a
  block of a very low note only shows its wave's slope. A note lasts until it's 40 dB down, so one that
  fades that far within 16 periods is too short, however long it's recorded for.
- If trimming took under two periods and left under 16, the whole recording is measured, since what
  it took may have been a lull in the wave. But the note is too short if an end, of over a 64th of
  the recording, is 20 dB flatter than the wave a period further in. That's quiet, and not a lull.
  In a note of barely 16 periods and under 250 samples, a lull is that flat about once in a million.
- What comes before the note is cut as noise if it lasts a moment, and is 12 dB below the loudest one.
  A moment is 50 ms, or two periods or 512 samples if that's longer.
- The floor is the level of the last eighth, or of 17 periods or a moment if that's longer. The note
  ends where it sinks to 3.5 dB above that, if it was 9.5 dB above for as long as the floor then
  lasts.
- A floor is noise if clear tones have under about a third of its power. It's hum if the note before it
  is measured, and its partials have under two thirds of the power of the tones in their range. Any
  other floor may be the string ringing on, and isn't cut.
- A note is clipped at its lowest or highest value if at least 8 samples have it, and they're over
  half of those within a 200th of its range, or within 8 steps. Each block with such a sample counts as
  clipped.

### Finding its partials
- A peak is clear if it's 20 dB above the median around it, within 80 dB of the strongest, and larger
  than rounding the samples could make it. A peak in the 16 bins below half the sample rate is left
  out, but still outranks a weaker one beside it.
- Of two peaks within an eighth of the pitch of each other, only the stronger counts. That may also
  happen up to a quarter apart.
- A partial has to lie within 3 cents and half a bin of where the string's other partials put it. The
  list ends at the highest one up to which at least half were found.
- A peak is faint if it's over 20 dB below the sixth strongest. If six partials are found without the
  faint peaks, they alone say where the rest belong. Partial n may then be further off by twice their
  worst miss, times the cube of n over their last number.
- A partial's decibels are an average over the window, so one that dies quickly reads low.

### Refusing it
- A string needs three partials, or just the first two.
- A string that's right at a limit may be measured or refused. That's one at a semitone from the given
  pitch, as the next key's is, or one with a stiffness of 0.05.
- A note is refused if its partials have under two thirds of the power of the peaks in their range,
  as under very loud hum, or if they look like part of a note an octave or a twelfth lower.
- It's also refused if its partials fit another string as closely under other numbers, and that string
  either is in tune and in range too, or has more partials and fewer gaps.
- A peak that's over 39 dB below the sixth strongest partial counts in none of the refusals.
- A note that has to be measured with its clipping is refused if a partial that isn't faint misses the
  string by over a twentieth of a bin plus a twentieth of the last such partial's stretch.

### Planning
- A reading whose pitch is infinite is of the wrong key, and lies infinitely many cents above its
  target.
