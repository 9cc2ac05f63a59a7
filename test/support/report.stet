// How a script says what it found wrong.

pub data Failed { why: Text }

const most_shown = 20

// Counts wrong answers, so that a script can show them all before it fails.
pub type Report { wrong: Int }

pub fn Report.new() -> Report { Report { wrong: 0 } }

// Prints how many faults a group of notes had, and the first few.
pub fn Report.add(edit self, group: Str, faults: [Text]) {
  Console.print("{group}: {faults.size} wrong")
  for fault in faults.first_items(most_shown) { Console.print("  {fault}") }
  @wrong += faults.size
}

pub fn Report.finish(self) {
  if @wrong > 0 { fail Failed { why: "{@wrong} answers are wrong" } }
}
