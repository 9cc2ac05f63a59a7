import ../test/support/arithmetic { up_to }
import ./samples { peaks_of }
import ./series { identify }

// Returns which checks take the peaks' best string near 100 Hz for a part of another.
fn signs_in(peaks: [Peak]) -> List<Str> {
  partials = numbering.partials_among(peaks, 100.0, 0.2) else panic("some string fits")
  found = Series.fitted_to(partials) else panic("some string fits")
  signs = [
    ("octave", is_part_of_lower_note(found, 2, peaks, 0.2)),
    ("twelfth", is_part_of_lower_note(found, 3, peaks, 0.2)),
    ("rival", has_rival(found, peaks, 100.0, 0.2)),
    ("among", is_among_lower_note(found, peaks, 0.2)),
  ]

  signs.filter(sign => sign.1).map(sign => sign.0)
}

test "each check for another string catches a note that the others miss" {
  (sign, pitch, stiffness, numbers) = each(
    ("octave", 50.0, 1e-4, [1, 2, 3, 4, 5, 6, 7, 8, 10, 12, 14, 16].list()),
    ("twelfth", 33.3, 1e-4, [1, 2, 3, 4, 5, 6, 7, 9, 12, 15, 18].list()),
    ("rival", 100.0, 6e-4, [1, 5, 9].list()),
    ("among", 20.0, 1e-4, up_to(60)),
  )
  var peaks = peaks_of(pitch, stiffness, numbers)
  for edit peak in peaks { peak.power = 1.0 }
  expect signs_in(peaks) == [sign]
  expect identify(peaks, 100.0, 0.2) is none
}
