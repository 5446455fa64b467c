// Writes numbers straight into a buffer, four digits at a time. Each `put_` function returns where
// its text ends, and may write a few bytes past that.
part proofs/digits

// The numbers here have at most 12 digits.
pub type Number = Int where 0 <= it < 1_000_000_000_000

// The room that any of these functions needs.
pub const most_bytes = 16

pub type Group = Int where 0 <= it < 10_000

// Each group's four digits, with the first in the lowest byte.
const groups: [u32; 10_000] = all_groups()

fn all_groups() -> [u32; 10_000] {
  var all = [u32(0); 10_000]
  for group in 0..10_000 { all[group] = group.zero_pad(4).bytes.load_le32(0) }
  all
}

pub spec fn two_digits(n: Int) -> [u8] { [digit(n / 10), digit(n)] }

pub spec fn four_digits(n: Int) -> [u8] {
  [digit(n / 1000), digit(n / 100), digit(n / 10), digit(n)]
}

pub spec fn before_last_four(n: Int) -> [u8] {
  if n < 10_000 { [] } else { decimal(n / 10_000) }
}

// The text of a number of hundredths, such as 12.34 for 1234.
pub spec fn hundredths(n: Int) -> [u8] {
  require n >= 0

  decimal(n / 100) + ['.'] + two_digits(n % 100)
}

inline fn put_group(edit out: [u8], at: Size, group: Group) -> Size {
  require at + 4 <= out.size
  claim result == at + 4 and out[..result] == (old out)[..at] + four_digits(group)

  proof group_is_spelled(group)
  out.store_le32(at, groups[group])
  at + 4
}

inline fn put_first_group(edit out: [u8], at: Size, group: Group) -> Size {
  require at + 4 <= out.size
  claim at < result <= at + 4 and out[..result] == (old out)[..at] + decimal(group)

  proof group_is_spelled(group)
  zeros = Int(group < 10) + Int(group < 100) + Int(group < 1000)
  out.store_le32(at, groups[group] >> (zeros * 8))
  at + 4 - zeros
}

pub inline fn put_whole(edit out: [u8], at: Size, number: Number) -> Size {
  require at + 12 <= out.size
  claim at < result <= at + 12
  claim out[..result] == (old out)[..at] + decimal(number)

  if number < 10_000 { return put_first_group(edit out, at, number) }

  upper = number / 10_000
  proof ends_with_group(number)
  end = if upper < 10_000 {
    put_first_group(edit out, at, upper)
  } else {
    put_group(edit out, put_first_group(edit out, at, upper / 10_000), upper % 10_000)
  }

  put_group(edit out, end, number % 10_000)
}

// Writes 1234 as 12.34.
pub inline fn put_hundredths(edit out: [u8], at: Size, number: Number) -> Size {
  require at + most_bytes <= out.size
  claim at < result <= at + 15
  claim out[..result] == (old out)[..at] + hundredths(number)

  proof group_is_spelled(number % 100)
  point = put_whole(edit out, at, number / 100)
  out.store_le32(point, ((groups[number % 100] >> 8) & 0xff_ff00) | u32('.'))
  point + 3
}

// Replaces the last four digits of the whole number that ends at `end`.
pub inline fn replace_last_four(edit out: [u8], end: Size, digits: Group) {
  require 4 <= end <= out.size
  claim out == (old out)[..end - 4] + four_digits(digits) + (old out)[end..]

  proof group_is_spelled(digits)
  out.store_le32(end - 4, groups[digits])
}

// Replaces the last six digits of a number with two decimal places, and leaves its point.
pub inline fn replace_last_six(edit out: [u8], end: Size, digits: Int) {
  require 7 <= end <= out.size, 0 <= digits < 1_000_000
  claim out
    == (old out)[..end - 7]
      + four_digits(digits / 100)
      + [(old out)[end - 3]]
      + two_digits(digits % 100)
      + (old out)[end..]

  proof group_is_spelled(digits % 100)
  replace_last_four(edit out, end - 3, digits / 100)
  out.store_le16(end - 2, u16(groups[digits % 100] >> 16))
}
