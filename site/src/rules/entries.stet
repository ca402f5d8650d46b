// Reads the numbers that a person types. No mark is ever skipped, since what's left of 1:05.2 or
// 12,5 would be another number.
import unicode

type Thousandths = Decimal(3)

// `advice` is for someone whose entry couldn't be read.
pub table Unit | names: List<Text> | thousandths_each: Int | advice: Str {
  milliseconds | ["s"]             | 1                     | "Type plain seconds, with up to three decimals."
  laps         | ["laps", "lap"]   | 1000                  | "Type whole laps."
}

// A time is shown and typed in seconds.
pub fn Unit.show(self, number: Int) -> Text {
  match self {
    :milliseconds => "{Thousandths.units(number)}"
    :laps => "{number}"
  }
}

// The unit's name may follow the number. `decimal_mark` is the person's own, and a point will
// always do too. It's none for anything else, or a number that would have to be rounded.
pub fn Unit.read(self, text: Str, decimal_mark: Str) -> Int? {
  plain = unicode.trim(in_ascii(text.replace(decimal_mark, "."))).lower_ascii()

  // A copied gap may have a space after its sign, as in "+ 1.5", which can only mean one number.
  entry = plain.replace("+ ", "+")
  figures = @names.filter_map(name => entry.strip_suffix(name)).first() else entry
  thousandths = (try Thousandths.read(unicode.trim(figures))).units
  if thousandths % @thousandths_each != 0 { return none }
  thousandths / @thousandths_each
}

// Some keyboards have digits of their own, or type every character at full width, and copied text
// may have invisible marks.
fn in_ascii(text: Str) -> Text {
  var plain = ""
  for char in text.chars {
    if unicode.digit_value(char) is some(digit) {
      plain.add("{digit}")
    } else if not unicode.is_default_ignorable(char) {
      plain.push_char(match char {
        '．' | '。' => '.'
        '＋' => '+'
        else => char
      })
    }
  }

  plain
}
