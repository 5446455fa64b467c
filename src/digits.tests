import ./job { Hundredths }

fn expect_same_text(number: Number) {
  var out = [u8(0); 3 + most_bytes]
  whole_end = put_whole(edit out, 3, number)
  expect out[3..whole_end].utf8() == "{number}"
  end = put_hundredths(edit out, 3, number)
  expect out[3..end].utf8() == Hundredths.units(number).text()
}

test "a number is written as it would be printed" (number: Number) { expect_same_text(number) }

test "so is one on each side of a power of ten" {
  power = 10.pow(each(0..=12))
  for number in power - 1..min(power + 2, 1_000_000_000_000) { expect_same_text(number) }
}

test "the last digits can be replaced" {
  var out = copy "123456,123456.78,".bytes
  replace_last_four(edit out, 6, 90)
  replace_last_six(edit out, 16, 5001)
  expect out.utf8() == "120090,120050.01,"
}
