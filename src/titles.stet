// Titles are counted, ordered and published in Unicode's composed form, NFC.
import unicode

pub type Title = Text where not it.is_empty(), it.size <= 512

// Composing a title can make it longer or shorter, so its size isn't judged as it's written.
pub type WrittenTitle = Text where not it.is_empty(), "can't be empty"

// This is worded like the JSON library's reasons for rejecting a line.
pub const too_long = `"title": can't be over 512 bytes`

// Returns none if the composed form is too long.
pub fn compose(take written: WrittenTitle) -> Title? {
  tested claim result == Title.of(unicode.nfc(old written))

  if is_plainly_composed(written) { Title.of(written) } else { Title.of(unicode.nfc(written)) }
}

// `unicode.nfc` looks up each Hangul syllable, which can take longer than the rest of an event's
// work. This tests 16 bytes at a time, along with the byte after them.
simd fn is_plainly_composed(text: [u8]) -> Bool {
  if text.size < 17 {
    for at in 1..text.size {
      if may_need_composing(text[at - 1], text[at]) { return false }
    }

    return true
  }

  var doubts = [u8(0); 16]
  for start in 0..text.size - 1 by 16 {
    at = min(start, text.size - 17)  // The last block overlaps the one before it.
    block = text[at..at + 17]
    for k in 0..16 { doubts[k] |= u8(may_need_composing(block[k], block[k + 1])) }
  }

  doubts == [0; 16]
}

// Whether these bytes begin a character that's from U+0300 on, and not from U+AC00 to U+D7FF. The
// rest are Latin and Hangul, which NFC neither changes nor joins to the character before.
inline fn may_need_composing(first: u8, second: u8) -> Bool {
  (first >= 0xcc) & ((first < 0xea) | (first > 0xed) | ((first == 0xea) & (second < 0xb0)))
}
