# Reviews

## 2027-01-07, at 87432a9
Two bugs, both in `measure`. None was found in planning or in `fft`.

### Bug 1. Faint hum gives a bass note the wrong stiffness, with no warning
The input is README.md's own kind of note, at G2, with mains hum whose tones are each 60 dB below a
partial's start:

```stet
string = StiffString { pitch: key_pitch(23), stiffness: 0.0001 }
note = List.filled_by(8, at => Tone { frequency: string.frequency(at + 1), decay: 1.0 })
hum = List.filled_by(20, at => Tone { frequency: 60.0 * F64(at + 1), amplitude: 0.001 })
var analyser = Analyser.new(48_000)
found = analyser.measure(synth.render(note + hum, 48_000, 144_000), key_pitch(23))
```

**Right answer:** partials 1 to 8, at 98.00 Hz with a stiffness of 0.0001, as without the hum. All
eight are clear, and are still measured to 0.01 Hz. NOTES.md's rule 5 says that no overtone is made up,
and README.md only warns that a stray tone can shift the stiffness of a note of two to four partials.

**What it did:** it listed the hum's 1,080 Hz, at −48 dB, as partial 11. The stiffness was 0.000008,
a twelfth of the truth, and the pitch 98.17 Hz, which is 3 cents sharp. A plan from this reading and
(37, 0.0003), (49, 0.0007) and (73, 0.006), all under the same hum, calls it `:used`, and puts key 1
at −2.8 cents in place of −8.4.

- With the same note and hum, key 11 reads 0.000008, key 16 reads 0 and key 22 reads 0.000021. Key 15
  is refused with `:no_string_found`, which NOTES.md only gives for very loud hum. Hum at 50 Hz does
  the like to keys 9, 10, 12 and 14.
- One stray tone is enough. At 110 Hz and 0.0001, a tone of amplitude 0.001 at 1,101 Hz makes eight
  partials read 0, and one at 1,345 Hz makes six read 0.0003.
- Notes of ten partials were off by up to 22%, or refused. Those of sixteen stayed within about 1%.

### Bug 2. A clean low note of over 17 periods is refused as too short, at 96 or 192 kHz
The input is 20.6 periods of A0, which fade by 29.3 dB, after 6 ms of silence:

```stet
tones = [
  Tone { frequency: 27.5, decay: 4.5 },
  Tone { frequency: 55.01, amplitude: 0.25, decay: 4.5 },
]
var analyser = Analyser.new(192_000)
found = analyser.measure(List.filled(1152, i32(0)) + synth.render(tones, 192_000, 144_000), 27.5)
```

**Right answer:** partials at 27.50 and 55.01 Hz, as it gives after 0 or 1,024 samples of silence.
README.md's "Accuracy" and NOTES.md's rule 4 only let a note of under 17 periods be refused.

**What it did:** it failed with `:too_short`, as it does for 99 of the 256 silences from 1,024 to 1,279
samples. Such notes were refused at up to 22.5 periods at 192 kHz, and 17.5 at 96 kHz, with 2 to 100
partials. All started abruptly, after silence. None was refused at 48 kHz or below.

### For the owner to decide
These follow the rules as they're written, or fall outside them, but could hurt a tuner.
1. **A recording that's left running in a noisy room is refused.** Noise that's within 40 dB of the
   loudest moment isn't trimmed. Take eight partials with a decay of 3, a peak of 20,000 and noise of
   100 RMS, at 48 kHz. All 88 keys are measured from 5 s of that, and all get `:no_string_found` from
   10 s. With weaker overtones, a few got through, one with under half its true stiffness. README.md
   doesn't say to stop recording when the note has died away.
2. **A key that's struck twice in one recording** (the same 2 s twice, 0.2 s apart) is refused for 11
   bass keys, and others are off by up to 10% in stiffness, with no warning. README.md doesn't say to
   strike once.
3. **A negative extra stretch stops at a pure octave,** and the plan doesn't say which octaves did.
   That's NOTES.md's first open question.
4. **Three limits that you settled still give a wrong answer with no warning.** A pure C8 with a stray
   tone reads 0.027, as README.md says. A quiet pure tone (peak 100) that's shifted up by 16 bits gets a
   measurement at 41 of the 88 keys, and at none unshifted. An A1 with gaps and a loud eighth partial
   passes for A3.

### What was tried, and held
- About 100,000 clean notes from known answers, at 8 to 192 kHz, of 16 to 76 periods and 2 to 100
  partials, up to 98 cents out of tune, with and without silence around them. Apart from bug 2, each
  kept all its partials, within a hundredth of a bin.
- Full-scale notes at each size from 2²¹ to 2²⁷ samples, all within a hundredth of a bin. The largest
  took 2.3 s to make and measure. One tone through `fft.Plan` at 2²² points met its bound.
- 1,500 notes of mixed lengths through one analyser on four cores, and through fresh ones on one core.
  Every digit agreed.
- 10,000 random sessions against a planner that was written afresh from the two tickets, with ties,
  odd stiffnesses, every kind of octave, extra stretches and all four refusals. All agreed.
- slow/new_project.sh, which passed.

## 2027-01-07, a second review, at 205e85f
This looked where the first didn't: spoiled recordings, notes with many uneven partials, the far edges
of the accuracy rule, `fft` and `synth`. It found five more bugs, all in `measure`. Bugs 3 and 4 give
a wrong stiffness. Bugs 5 to 7 break README.md's "Accuracy", but would hardly move a tuning. The code
hasn't changed since the first review, so bugs 1 and 2 are still open.

Each input below follows `var analyser = Analyser.new(48_000)`, unless it makes its own.

### Bug 3. A clipped bass note loses its stiffness, with no warning
The input is README.md's own A1, recorded 6 dB too loud, so that 0.7% of its samples clip:

```stet
string = StiffString { pitch: 55.0, stiffness: 0.0001 }
tones = List.filled_by(8, at => Tone { frequency: string.frequency(at + 1), decay: 1.0 })
loud = synth.render(tones, 48_000, 144_000, peak: 65_536)
found = analyser.measure(loud.map(sample => sample.clamp(-32_768, 32_767)), 55.0)
```

**Right answer:** partials 1 to 8, at 55.00 Hz with a stiffness of 0.0001, as `loud` itself gives, or
else a refusal. NOTES.md's rule 5 says that no overtone is made up. README.md's limits don't name
clipping, and its only word on it is that a clipped note kept its stiffness in a test.

**What it did:** it also listed partials 9 to 15, at −63 to −66 dB, which the string doesn't have. The
stiffness was 0.0000013, and the pitch 55.11 Hz, which is 3 cents sharp. A plan from this reading and
clean ones of (37, 0.0003), (49, 0.0007) and (73, 0.006) calls it `:used`, and puts key 1 at −2.5
cents in place of −9.7.

- That looks like bug 1, but there's no stray tone here, and only the string is sounding.
- The same note reads under a fifth of its stiffness at every key from 1 to 15. At 3 dB too loud, all
  88 keys were within 10%.
- It isn't only the bass, or notes of eight partials. With up to 40 that fall away as a piano's do,
  and 10 dB too loud, 29 keys from 34 up were over 10% off, many of them near 0, and 8 were refused.

### Bug 4. A clean note of a lower key is measured as the key that was asked for
The input is E1, with 40 partials and no gaps, whose seventh is 20 dB above the rest. The key that's
asked for is F♯2, 14 semitones higher:

```stet
string = StiffString { pitch: key_pitch(8), stiffness: 0.0004 }
tones = List.filled_by(40, at => Tone {
  frequency: string.frequency(at + 1),
  amplitude: if at + 1 == 7 { 1.0 } else { 0.1 },
  decay: 1.0,
})
found = analyser.measure(synth.render(tones, 48_000, 144_000), key_pitch(22))
```

**Right answer:** `:no_string_found`. README.md says that a clean note is refused if it's from a
semitone and a half to just under two octaves lower than asked, unless it has many gaps.

**What it did:** it gave a string of 90.92 Hz, where nothing is sounding, with a stiffness of 0.0177,
which is 44 times the truth. Its partials were numbered 3, 6, 9, 10, 11 and 12. That's enough to be
firm, and near enough in pitch not to be `:wrong_key`. With the clean readings above and (13, 0.0001),
the plan fails with `:not_rising`.

- Of 3,000 such notes, with 16 to 60 partials and one of them loud, 47 passed for some other key. At
  48 kHz, some of 40 partials did, and none of 32 or fewer.
- So did 3 of 18,000 notes that were shaped like a piano's, through a microphone that cuts the bass.
  They were 8 to 17 semitones low.

### Bug 5. In faint noise, a listed partial is off by over a bin
The input is the demo's note for key 76 (`record` in demo/main.stet), rendered with a peak of 30,000.
Each sample has `10.0 * rng.normal()` added, rounded, from `rng = random.new(0)`. That's 70 dB below
the peak.

**Right answer:** README.md says that a partial in noise "can then be off by a tenth of a bin, or over
half of one in a note of under 200 samples". This note has 144,000.

**What it did:** a listed partial was 1.37 bins off. Over all 88 keys and ten seeds, 205 of the 880
notes had one over 0.2 bins off. Every stiffness was still within 0.02%.

### Bug 6. Silence before a note moves a faint partial by twice the promised error
The input is 65 periods that fade by 29 dB, with one partial 69.9 dB down, after 132 silent samples:

```stet
string = StiffString { pitch: key_pitch(46), stiffness: 0.0001 }
tones = List.filled_by(16, at => Tone {
  frequency: string.frequency(at + 1),
  amplitude: if at + 1 == 16 { 0.00032 } else { 1.0 },
  decay: 19.0,
})
note = synth.render(tones, 48_000, 8500, 8_000_000)
found = analyser.measure(List.filled(132, i32(0)) + note, key_pitch(46))
```

**Right answer:** partial 16 within 0.01 bins. It meets rule 4's limits, and README.md says that the
hundredth holds wherever the note starts. After 0 or 140 silent samples, it's 0.002 bins off.

**What it did:** it was 0.021 bins off. That's rare: 6 of 30,000 random notes with a partial 70 dB
down missed the hundredth. None did in a sweep with one 60 dB down.

### Bug 7. A very long note loses a partial that the accuracy rule promises
The input is 30 s at 192 kHz, with a second partial of 0.9 steps that's 61 dB down:

```stet
tones = [Tone { frequency: 27.5 }, Tone { frequency: 55.02, amplitude: 0.0009 }]
var analyser = Analyser.new(192_000)
found = analyser.measure(synth.render(tones, 192_000, 30 * 192_000, 1000), 27.5)
```

**Right answer:** both partials, since rule 4 and README.md promise any of at least 2,000 / √N steps,
which is 0.83 here.

**What it did:** it failed with `:no_string_found`. With 0.0011, it finds both. The like happens at
50 s of 96 kHz and 100 s of 48 kHz. NOTES.md also says that a peak has to be larger than rounding could
make it, so the owner may prefer to change the promise.

### For the owner to decide
5. **Nothing limits how far a plan strays, so long as it rises.** A firm reading is never compared with
   its neighbors. If A1 reads 0.003 in place of 0.0001, beside the clean readings of bug 3, it's `:used`,
   and key 1's target is 174 cents flat. At 0.01, it's 488 cents flat.
6. **A short, clean bass note can be firm and still far off.** Take a stiffness of 0.0001, keys 1 to 33,
   and 17 to 39 periods. Three partials read from 0.67 to 1.96 times the truth, four from 0.70 to 1.23,
   and eight within 3%. README.md only gives the accuracy of the partials, and not of the stiffness.
7. **A dropout gives a wrong stiffness with no warning.** With 512 samples missing from the middle of
   README.md's kind of note, 22 keys were over 10% off, and key 2 by 83%.
8. **`suggest_stretch` goes by hertz, though README.md names notes.** With A4 at 415, F3 gets 6:3 and C5
   gets 4:2, which is about twice the stretch that they get at 440. The plan goes by key.
9. **Noise can stand in for a second partial,** as README.md says that a stray tone can. A pure tone in
   noise with a resonance got a stiffness 22 times in 20,000, always from two partials.

### What was tried, and held
- Both `fft` plans at every size from 1 to 2²⁴ complex or 2²⁵ real points, against a direct sum. That
  was every bin up to 2¹⁰ complex points, and six bins from there on. The input was noise, square waves,
  tones, chirps, clicks and combs, from 1 to full scale. The worst error was 0.37 of the stated bound.
- 3,000 random mixes from `synth.render`, against their formula. All were within 0.54 of a step.
- All 88 keys, in three kinds of note, with a click before or after, a hammer's knock, an echo, rumble,
  drift, 1% distortion, 8-bit or unsigned samples, and the key below still ringing. No stiffness was
  10% off, though some treble notes were refused after a late click, in 8 bits or beside a ringing key.
- 140,000 recordings of seven kinds of noise alone. None got a stiffness.
- 18,000 piano-like notes at 22 and 44 kHz, asked for by their own key. All were within 5% in stiffness.
- 88 analysers in tasks at once, the demo in a development build, and the benchmark on one core and on
  four. Every digit agreed.

## Since those reviews
Bugs 1 to 4 are fixed. Bugs 5 to 7 stay, and README.md's promises are narrowed to match. Of the points
for the owner, the first is fixed, and the rest stay as limits that README.md gives.
