// These are copied from Unicode's own tables, so that they don't share a slip with the library's.
fn is_white_space(code: Int) -> Bool {
  code is 0x9..=0xD | 0x20 | 0x85 | 0xA0 | 0x1680 | 0x2000..=0x200A
    or code is 0x2028..=0x2029 | 0x202F | 0x205F | 0x3000
}

fn is_ignorable(code: Int) -> Bool {
  code is 0xAD | 0x34F | 0x61C | 0x115F..=0x1160 | 0x17B4..=0x17B5 | 0x180B..=0x180F
    or code is 0x200B..=0x200F | 0x202A..=0x202E | 0x2060..=0x206F | 0x3164
    or code is 0xFE00..=0xFE0F | 0xFEFF | 0xFFA0 | 0xFFF0..=0xFFF8
    or code is 0x1BCA0..=0x1BCA3 | 0x1D173..=0x1D17A | 0xE0000..=0xE0FFF
}

test "whatever blanks are around it, a character makes a name just if it can be seen" {
  (before, after) = each(("", ""), (" \u{2060}", "\u{FEFF}\u{3000}"))
  for code in 0..=0x10FFFF {
    char = Char.of(u32(code)) else continue
    is_seen = not (is_white_space(code) or is_ignorable(code))
    expect (code, is_name("{before}{char}{after}")) == (code, is_seen)
  }
}
