# Reviews

## 2027-01-07, at 87432a9
Two bugs, both in `measure`. None was found in planning or in `fft`.

### Bug 1. Faint hum gives a bass note the wrong stiffness, with no warning
The input is README.md's own kind of note, at G2, with mains hum whose tones are each 60 dB below a
partial's start:

```stet
string = StiffString { pitch: key_pitch(23), stiffness: 0.0001 }
note = List.filled_by(8, at => Tone { frequency: string.frequency(at + 1), decay: 1.0 })
hum = List.filled_by(20, at => Tone { frequency: 60.0 * F64(at + 1), amplitude: 0.001 })
var analyser = Analyser.new(48_000)
found = analyser.measure(synth.render(note + hum, 48_000, 144_000), key_pitch(23))
```

**Right answer:** partials 1 to 8, at 98.00 Hz with a stiffness of 0.0001, as without the hum. All
eight are clear, and are still measured to 0.01 Hz. NOTES.md's rule 5 says that no overtone is made up,
and README.md only warns that a stray tone can shift the stiffness of a note of two to four partials.

**What it did:** it listed the hum's 1,080 Hz, at −48 dB, as partial 11. The stiffness was 0.000008,
a twelfth of the truth, and the pitch 98.17 Hz, which is 3 cents sharp. A plan from this reading and
(37, 0.0003), (49, 0.0007) and (73, 0.006), all under the same hum, calls it `:used`, and puts key 1
at −2.8 cents in place of −8.4.

- With the same note and hum, key 11 reads 0.000008, key 16 reads 0 and key 22 reads 0.000021. Key 15
  is refused with `:no_string_found`, which NOTES.md only gives for very loud hum. Hum at 50 Hz does
  the like to keys 9, 10, 12 and 14.
- One stray tone is enough. At 110 Hz and 0.0001, a tone of amplitude 0.001 at 1,101 Hz makes eight
  partials read 0, and one at 1,345 Hz makes six read 0.0003.
- Notes of ten partials were off by up to 22%, or refused. Those of sixteen stayed within about 1%.

### Bug 2. A clean low note of over 17 periods is refused as too short, at 96 or 192 kHz
The input is 20.6 periods of A0, which fade by 29.3 dB, after 6 ms of silence:

```stet
tones = [
  Tone { frequency: 27.5, decay: 4.5 },
  Tone { frequency: 55.01, amplitude: 0.25, decay: 4.5 },
]
var analyser = Analyser.new(192_000)
found = analyser.measure(List.filled(1152, i32(0)) + synth.render(tones, 192_000, 144_000), 27.5)
```

**Right answer:** partials at 27.50 and 55.01 Hz, as it gives after 0 or 1,024 samples of silence.
README.md's "Accuracy" and NOTES.md's rule 4 only let a note of under 17 periods be refused.

**What it did:** it failed with `:too_short`, as it does for 99 of the 256 silences from 1,024 to 1,279
samples. Such notes were refused at up to 22.5 periods at 192 kHz, and 17.5 at 96 kHz, with 2 to 100
partials. All started abruptly, after silence. None was refused at 48 kHz or below.

### For the owner to decide
These follow the rules as they're written, or fall outside them, but could hurt a tuner.
1. **A recording that's left running in a noisy room is refused.** Noise that's within 40 dB of the
   loudest moment isn't trimmed. Take eight partials with a decay of 3, a peak of 20,000 and noise of
   100 RMS, at 48 kHz. All 88 keys are measured from 5 s of that, and all get `:no_string_found` from
   10 s. With weaker overtones, a few got through, one with under half its true stiffness. README.md
   doesn't say to stop recording when the note has died away.
2. **A key that's struck twice in one recording** (the same 2 s twice, 0.2 s apart) is refused for 11
   bass keys, and others are off by up to 10% in stiffness, with no warning. README.md doesn't say to
   strike once.
3. **A negative extra stretch stops at a pure octave,** and the plan doesn't say which octaves did.
   That's NOTES.md's first open question.
4. **Three limits that you settled still give a wrong answer with no warning.** A pure C8 with a stray
   tone reads 0.027, as README.md says. A quiet pure tone (peak 100) that's shifted up by 16 bits gets a
   measurement at 41 of the 88 keys, and at none unshifted. An A1 with gaps and a loud eighth partial
   passes for A3.

### What was tried, and held
- About 100,000 clean notes from known answers, at 8 to 192 kHz, of 16 to 76 periods and 2 to 100
  partials, up to 98 cents out of tune, with and without silence around them. Apart from bug 2, each
  kept all its partials, within a hundredth of a bin.
- Full-scale notes at each size from 2²¹ to 2²⁷ samples, all within a hundredth of a bin. The largest
  took 2.3 s to make and measure. One tone through `fft.Plan` at 2²² points met its bound.
- 1,500 notes of mixed lengths through one analyser on four cores, and through fresh ones on one core.
  Every digit agreed.
- 10,000 random sessions against a planner that was written afresh from the two tickets, with ties,
  odd stiffnesses, every kind of octave, extra stretches and all four refusals. All agreed.
- slow/new_project.sh, which passed.
