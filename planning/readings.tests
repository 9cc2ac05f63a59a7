import ./samples { four_notes, reading }

fn verdicts(readings: [Reading]) -> List<Verdict> {
  consensus = Consensus.among(readings) else panic("one is firm")
  readings.map(one => consensus.verdict(one))
}

// The other four give key 81 a stiffness of 0.012.
fn verdict_on_key_81(cents_off: F64, stiffness: F64, partials: Size) -> Verdict {
  pitch = key_pitch(81) * (cents_off / 1200.0).exp2()
  verdicts(four_notes() + [reading(81, pitch, stiffness, partials)])[4]
}

test verdict_on_key_81 {
  59.999, 0.012, 8  => :used
  -59.999, 0.012, 8 => :used
  60.001, 0.012, 8  => :wrong_key
  -60.001, 0.0, 2   => :wrong_key
  0.0, 0.0, 8       => :doubtful
  0.0, 0.05001, 8   => :doubtful
  0.0, 0.05, 3      => :used
  0.0, 0.00599, 2   => :doubtful
  0.0, 0.006, 2     => :used
  0.0, 0.024, 2     => :used
  0.0, 0.02401, 2   => :doubtful
}

test "when the readings are split evenly, the flatter half has the right keys" {
  sharp = [reading(25, 116.0, 0.0002), reading(61, 930.0, 0.002)]
  expect verdicts(sharp + four_notes()[..2]) == [:wrong_key, :wrong_key, :used, :used]
}

test "doubtful readings count toward the median pitch" {
  sharp = List.filled(4, reading(25, 116.0, 0.0)) + [reading(61, 930.0, 0.002)]
  expect verdicts(four_notes() + sharp)[3..6] == [:wrong_key, :doubtful, :doubtful]
}

test "only firm readings vouch for one with two partials" {
  other = each(
    reading(81, 2794.0, 0.024, partials: 2),
    reading(81, 3000.0, 0.03),
    reading(81, 2794.0, 0.055),
  )
  expect verdicts(four_notes() + [other, reading(81, 2794.0, 0.03, partials: 2)])[5] == :doubtful
}

test "there's no consensus without a firm reading" {
  expect Consensus.among([]) is none
  expect Consensus.among([reading(49, 440.0, 0.0007, partials: 2)]) is none
  expect Consensus.among([reading(49, F64.infinity(), 0.0007)]) is none
}
