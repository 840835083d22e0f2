// The three readings on a custodian's form. A form would refuse 200,083 as a Decimal, since it
// could be 200083. A reading has no thousands, so it has a reader of its own.
import unicode
import ../../share/bench { Bar, Reading, Readings }
import ./layout { Field }

pub view ReadingFields() {
  <Field label="Reading at 0 bar" name="readings.at_0" required autocomplete="off"/>
  <Field
    label="Reading at 100 bar"
    name="readings.at_100"
    inputmode="decimal"
    required
    autocomplete="off"
  />
  <Field
    label="Reading at 200 bar"
    name="readings.at_200"
    inputmode="decimal"
    required
    autocomplete="off"
  />
}

// A form's handler takes this as `readings`.
pub data TypedReadings { at_0: TypedReading, at_100: TypedReading, at_200: TypedReading }

pub fn TypedReadings.in_bar(self) -> Readings {
  Readings { at_0: @at_0.bar, at_100: @at_100.bar, at_200: @at_200.bar }
}

// A `where` can't name its message, so this repeats Reading's, and a test keeps the two alike.
pub type TypedReading = TypedBar
  where Reading.of(it.bar) is not none, "Enter what the gauge shows, from -10 to 250 bar."

pub data TypedBar { bar: Bar }

pub TypedBar is Shown {
  fn text(self) -> Text { "{@bar}" }
}

pub TypedBar is FromText {
  misfit = "must be a plain number such as 0.500 or 0,500, with at most 3 decimal places"

  fn read(text: Str) -> TypedBar? { TypedBar { bar: try Bar.read(unicode.trim(in_ascii(text))) } }
}

// Respells any keyboard's digits, minus sign and decimal mark, and drops what can't be seen.
fn in_ascii(typed: Str) -> Text {
  var plain = ""
  for char in typed.chars {
    if unicode.digit_value(char) is some(digit) {
      plain.add("{digit}")
    } else if char is ',' | '，' | '．' | '٫' {
      plain.push('.')
    } else if char is '−' | '－' {
      plain.push('-')
    } else if not unicode.is_default_ignorable(char) {
      plain.push_char(char)
    }
  }

  plain
}
