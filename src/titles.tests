test "Latin letters and Hangul syllables don't need the library" {
  expect is_plainly_composed(
    each("탑 3화", "가힣 달빛 조각사 12화", "café crème, épisode 12", "달".repeat(170))
  )
}

test "no character that skips the library would be changed by it, whatever comes before" {
  set_time_limit(120s)
  var skipping = 0
  for code in 0..=0x10ffff {
    char = Char.of(u32(code)) else continue
    if not is_plainly_composed("a title that ends in {char}") { continue }
    skipping += 1

    // These would take a mark, a vowel and a last consonant, and would move behind any other mark.
    for before in ["e", "\u{1103}", "다", "e\u{345}"] {
      expect unicode.nfc("{before}{char}") == "{before}{char}"
    }
  }

  expect skipping == 0x300 + (0xd800 - 0xac00)
}

test "a decomposed character is noticed wherever it is" {
  for before in 0..40 {
    for after in 0..40 {
      (head, tail) = ("x".repeat(before), "x".repeat(after))
      expect compose("{head}e\u{301}{tail}") == "{head}\u{e9}{tail}"
      expect compose("{head}\u{340}{tail}") == "{head}\u{300}{tail}"
    }
  }
}

test "any title comes out as the library composes it" (head: Text, tail: Text) {
  written = "{head}달빛 조각사 12화{tail}"
  expect compose(written) == Title.of(unicode.nfc(written))
}
