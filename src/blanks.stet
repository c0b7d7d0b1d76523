// Tells whether a file has only spaces, a chunk at a time.

type Encoding = utf8 | utf16_little | utf16_big

// Returns the encoding, and what follows any byte-order mark.
fn cut_mark(start: [u8]) -> (Encoding, [u8]) {
  match start {
    [0xef, 0xbb, 0xbf, ..] => (:utf8, start[3..])
    [0xff, 0xfe, ..] => (:utf16_little, start[2..])
    [0xfe, 0xff, ..] => (:utf16_big, start[2..])
    else => (:utf8, start)
  }
}

// Zeros are all that's left of some failed copies.
fn is_blank(byte: u8) -> Bool { byte is 0 | ' ' | '\t' | '\r' | '\n' }

// Two blank bytes may make a thin space, such as U+2009, but also a letter or U+2020, a dagger.
fn is_blank_in_utf16(high: u8, low: u8) -> Bool {
  is_blank(low) and (high == 0 or (high == 0x20 and low != 0x20))
}

fn Encoding.is_blank_pair(self, first: u8, second: u8) -> Bool {
  match self {
    :utf8 => first == 0xc2 and second == 0xa0  // This is a no-break space.
    :utf16_little => is_blank_in_utf16(high: second, low: first)
    :utf16_big => is_blank_in_utf16(high: first, low: second)
  }
}

// `pending` is the first byte of a character whose second may be in the next chunk.
pub type Scan { encoding: Encoding?, pending: u8? }

pub fn Scan.new() -> Scan { Scan { encoding: none, pending: none } }

// Takes the next chunk, and returns false if it shows that the file isn't blank.
pub fn Scan.accepts(edit self, chunk: [u8]) -> Bool {
  (encoding, text) = if @encoding is some(known) { (known, chunk) } else { cut_mark(chunk) }
  @encoding = encoding

  // This is quicker on a failed copy of a recording.
  if encoding == :utf8 and @pending is none and text.all(byte => is_blank(byte)) { return true }

  for byte in text {
    if @pending.take() is some(first) {
      if not encoding.is_blank_pair(first, byte) { return false }
    } else if encoding != :utf8 or not is_blank(byte) {
      @pending = byte
    }
  }

  true
}

pub fn Scan.accepts_end(self) -> Bool {
  byte = @pending else return true
  is_blank(byte)
}
