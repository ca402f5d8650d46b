expect ["1:05.2", "12,5", "1 LAP", "1,000", "−1", "1²", "0.0005", "s", ""].all(
  text => Unit.milliseconds.read(text, ".") is none
)

expect ["2,5", "2.5", "2 s"].all(text => Unit.laps.read(text, ".") is none)

expect ["12,5", "12.5", "12,500 S", "１２．５"].all(
  text => Unit.milliseconds.read(text, ",") == 12_500
)

expect Unit.milliseconds.read("1.000,5", ",") is none and Unit.laps.read("2,5", ",") is none
expect Unit.milliseconds.read("١٢٫٥", "٫") == 12_500
expect ["+ 1.5", "\u{200e}+1.5\u{a0}s\t"].all(text => Unit.milliseconds.read(text, ".") == 1500)

test "a number reads back as it's shown" (unit: Unit, number: u32) {
  expect unit.read(unit.show(number), each(".", ",")) == Int(number)
}

test "a character between two digits is never skipped" (left: u8, right: u8) {
  unit = each(Unit.all)
  for byte in u8(' ')..=u8('~') {
    if byte.is_digit() or byte is '.' | 'e' | 'E' { continue }
    expect unit.read("{left}{Char(byte)}{right}", ".") is none
  }
}
