// Sums up a great many answers in one number, which changes if any of their digits does.

pub type Digest { pub readonly value: u64 }

pub fn Digest.new() -> Digest { Digest { value: 0 } }

pub fn Digest.add(edit self, text: Str) {
  for byte in text.bytes { @value = (@value ^ u64(byte)) *% 0x100_0000_01b3 }
}

pub fn Digest.hex(self) -> Text { @value.hex(16) }
