// Unicode's default ignorable characters, without those that override the direction.
pub fn is_invisible(char: Char) -> Bool {
  code = Int(char)
  code is 0xad | 0x34f | 0x61c | 0x115f | 0x1160 | 0x17b4 | 0x17b5 | 0x180b..=0x180f
    or code is 0x200b..=0x200f | 0x2060..=0x2065 | 0x206a..=0x206f | 0x3164
    or code is 0xfe00..=0xfe0f | 0xfeff | 0xffa0 | 0xfff0..=0xfff8
    or code is 0x1_bca0..=0x1_bca3 | 0x1_d173..=0x1_d17a | 0xe_0000..=0xe_0fff
}
