// Why groups of four digits make up a number's decimal text.
part of digits

spec fn digit(n: Int) -> u8 { u8('0' + n.floor_mod(10)) }

// Says that a word has a group's digits, with the first in its lowest byte.
fn spells(word: u32, group: Group) -> Bool {
  word
    == ('0' + group / 1000)
      + ('0' + group / 100 % 10) * 0x100
      + ('0' + group / 10 % 10) * 0x1_0000
      + ('0' + group % 10) * 0x100_0000
}

fn spells_all(words: [u32; 10_000]) -> Bool {
  claim if result {
    every group in 0..10_000 { spells(words[group], group) }
  }

  for group in 0..10_000 {
    if not spells(words[group], group) { return false }
  }

  true
}

// The build works this out, since a proof can't go through the table.
const has_every_group: Bool = spells_all(groups)

proof fn group_is_spelled(group: Group) {
  claim spells(groups[group], group)

  prove has_every_group
}

pub proof fn ends_with_group(number: Int) {
  require number >= 1000
  claim decimal(number) == before_last_four(number) + four_digits(number % 10_000)

  prove decimal(number / 100) == decimal(number / 1000) + [digit(number / 100)]
}
