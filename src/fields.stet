// The NAME=VALUE words on one line of a job file.

pub data Problem { message: Text }

// Reading a field removes it, so that what's left at the end is a misspelling.
pub type Fields { unread: Map<Text, Text> }

pub fn Fields.new(words: [Str]) -> Fields {
  var unread = Map<Text, Text>()
  for word in words {
    (name, some(value)) = word.cut('=')
      else fail Problem { message: "expected NAME=VALUE with no spaces, but found '{word}'" }
    if unread.has(name) { fail Problem { message: "{name} is given twice" } }
    if value.has(',') {
      fail Problem { message: "{name} has a comma: write numbers like 1200 and 0.05" }
    }

    unread[name] = value
  }

  Fields { unread }
}

pub fn Fields.has(self, name: Str) -> Bool { @unread.has(name) }

// Refuses a value such as 2.000 in these fields, since in German that's two thousand.
pub fn Fields.reject_thousands_points(self, names: [Str]) {
  for name in names {
    value = @unread.get(name) else continue
    if not may_be_thousands(value) { continue }
    decimal = if value.ends_with("0") { value.without_trailing_zeros() } else { "{value}0" }
    fail Problem {
      message: "{name}={value} has two meanings: write {value.replace(".", "")} if the point "
        + "marks thousands, or {decimal} if it's a decimal point",
    }
  }
}

fn may_be_thousands(value: Str) -> Bool {
  (whole, some(rest)) = value.trim_prefix("+").cut('.') else return false
  1 <= whole.size <= 3
    and whole[0] != '0'
    and rest.size == 3
    and (whole + rest).bytes.all(byte => byte.is_digit())
}

pub fn Fields.word(edit self, name: Str) -> Text {
  @unread.swap_remove(name) else fail Problem { message: "{name} is missing" }
}

pub fn Fields.number(edit self, name: Str, low: F64, high: F64) -> F64 {
  if @word(name).to_float() is some(value) and low <= value <= high { return value }
  fail Problem {
    message: "{name} must be a number from {low.without_exponent()} to {high.without_exponent()}",
  }
}

// Reads a field that may be left out.
pub fn Fields.number_or_zero(edit self, name: Str, high: F64) -> F64 {
  if @has(name) { @number(name, 0.0, high) } else { 0.0 }
}

pub fn Fields.reject_unread(self) {
  for name, _ in @unread { fail Problem { message: "unknown field '{name}'" } }
}
