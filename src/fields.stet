// The NAME=VALUE words on one line of a job file.

pub data Problem { message: Text }

// Reading a field removes it, so that what's left at the end is a misspelling.
pub type Fields { unread: Map<Text, Text> }

pub fn Fields.new(words: [Str]) -> Fields {
  var unread = Map<Text, Text>()
  for word in words {
    (name, some(value)) = word.cut('=')
      else fail Problem { message: "expected NAME=VALUE with no spaces, but found '{word}'" }
    if unread.has(name) { fail Problem { message: "{name} is given twice" } }
    if value.has(',') {
      fail Problem { message: "{name} has a comma: write numbers like 1200 and 0.05" }
    }

    unread[name] = value
  }

  Fields { unread }
}

pub fn Fields.has(self, name: Str) -> Bool { @unread.has(name) }

pub fn Fields.word(edit self, name: Str) -> Text {
  @unread.swap_remove(name) else fail Problem { message: "{name} is missing" }
}

pub fn Fields.number(edit self, name: Str, low: F64, high: F64) -> F64 {
  if @word(name).to_float() is some(value) and low <= value <= high { return value }
  fail Problem {
    message: "{name} must be a number from {low.without_exponent()} to {high.without_exponent()}",
  }
}

// Reads a field that may be left out.
pub fn Fields.number_or_zero(edit self, name: Str, high: F64) -> F64 {
  if @has(name) { @number(name, 0.0, high) } else { 0.0 }
}

pub fn Fields.reject_unread(self) {
  for name, _ in @unread { fail Problem { message: "unknown field '{name}'" } }
}
