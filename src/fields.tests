// These are written out from Unicode's own lists, so that they don't rely on the library.
fn is_unseen(code: Int) -> Bool {
  is_control = code is 0..=0x1f | 0x7f..=0x9f
  is_space =
    code is 0x20 | 0xa0 | 0x1680 | 0x2000..=0x200a | 0x2028 | 0x2029 | 0x202f | 0x205f | 0x3000
  is_ignorable = code is 0xad | 0x34f | 0x61c | 0x115f | 0x1160 | 0x17b4 | 0x17b5 | 0x180b..=0x180f
    or code is 0x200b..=0x200f | 0x202a..=0x202e | 0x2060..=0x206f | 0x3164 | 0xfe00..=0xfe0f
    or code is 0xfeff | 0xffa0 | 0xfff0..=0xfff8
    or code is 0x1bca0..=0x1bca3 | 0x1d173..=0x1d17a | 0xe0000..=0xe0fff
  is_control or is_space or is_ignorable
}

test "a name needs a character that can be seen, and any such character will do" {
  set_time_limit(120s)
  expect Name.of("") is none
  for code in 0..=0x10ffff {
    char = Char.of(u32(code)) else continue
    for name in ["{char}", " \u{200b}{char}\u{7}"] {
      expect Name.of(name) == if is_unseen(code) { none } else { some(name) }
    }
  }
}
