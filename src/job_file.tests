import ./samples { job_head }

const whole_job =
  job_head + "line x=10 y=0 feed=6000\narc center_x=10 center_y=5 degrees=90 feed=900"

test "every field goes where it belongs" {
  parsed = parse(whole_job)
  expect parsed.tolerance == 0.05 and parsed.min_feed == 300
  expect parsed.machine.acceleration == 1000.0 and parsed.machine.corner_jump == 600.0
  expect parsed.machine.x == Axis {
    mass: 60.0,
    position_gain: 50.0,
    velocity_gain: 18_000.0,
    integral_gain: 900_000.0,
    feedforward: 0.5,
    friction: 40.0,
    viscous_friction: 80.0,
    backlash: 0.02,
    feedback: :scale,
  }

  y = parsed.machine.y
  expect y.mass == 20.0 and y.integral_gain == 0.0 and y.feedback == :motor
  expect parsed.path.map(segment => (segment.line_number, segment.feed)) == [(6, 6000), (7, 900)]
  expect (parsed.path[1].shape.point_at(1.0) - vec2(15.0, 5.0)).length() < 1e-9
}

test "a file from Windows is read, with umlauts in a comment in either encoding" {
  windows = "\u{feff}" + whole_job.replace("\n", "\t# Träger\r\n")
  expect parse(windows) == parse(whole_job)

  var latin = copy "{whole_job}\n\n# Tr".bytes
  latin.push(0xe4)
  expect parse(latin) == parse(whole_job)
}

test "a step of one micrometer is a segment" {
  expect parse("{job_head}line x=1 y=0 feed=9\nline x=1.001 y=0 feed=9").path.size == 2
}

// Returns what's wrong with the job after one edit.
fn mistake_after(before: Str, after: Str) -> Text {
  _ = parse(whole_job.replace(before, after)) catch mistake {
    line_number = mistake.line_number else return mistake.message
    return "{line_number}: {mistake.message}"
  }

  "nothing"
}

test "a value that's out of range is refused" {
  expect mistake_after("mass=20", each("mass=0", "mass=-1", "mass=nan", "mass=1e999", "mass="))
    == "4: mass must be a number from 0.001 to 1000000"
  expect mistake_after("feed=900", each("feed=0", "feed=9.000", "feed=1000001"))
    == "7: feed must be a whole number from 1 to 1000000"
  expect mistake_after("0.05", each("0", "-1", "0.00005"))
    == "1: tolerance must be a number above 0, with at most 4 decimal places"
  expect mistake_after("0.05", "0,05")
    == "1: tolerance has a comma: write numbers like 1200 and 0.05"
  expect mistake_after("degrees=90", "degrees=361")
    == "7: degrees must be a number from -360 to 360"
  expect mistake_after("=scale", "=laser") == "3: feedback must be motor or scale"
  expect mistake_after("velocity_gain=18000", "velocity_gain=100")
    == "3: with this mass and these gains, the axis is unstable at any feed"
}

test "a zone is optional, and from 0.1 to 10000" {
  expect parse(whole_job).zone is none
  zone = each(0.1, 2.5, 10_000.0)
  expect parse(whole_job.replace("goal", "goal zone={zone}")).zone == zone
  expect mistake_after("goal", "goal zone={each("0.09", "10000.1", "0", "-1", "nan", "", "1mm")}")
    == "1: zone must be a number from 0.1 to 10000"
}

test "zero may be given wherever there's none of something" {
  field = each(
    "corner_jump=600",
    "integral_gain=9e5",
    "feedforward=0.5",
    "friction=40",
    "viscous_friction=80",
    "backlash=0.02",
  )

  name = field.cut('=').0
  expect mistake_after(field, "{name}=0") == "nothing"
  expect mistake_after(field, "{name}=-0.001").contains("{name} must be a number from 0 to")
}

// The planner's claims only hold for numbers that aren't negative or enormous.
test "a number is accepted to the end of its range, and no further" {
  (field, inside, outside) = each(
    ("acceleration=1000", "1", "0.999"),
    ("acceleration=1000", "1e6", "1000001"),
    ("corner_jump=600", "1e6", "1000001"),
    ("center_y=5", "1e6", "1000001"),
    ("center_y=5", "-1e6", "-1000001"),
    ("feedforward=0.5", "1", "1.001"),
  )

  name = field.cut('=').0
  expect mistake_after(field, "{name}={inside}") == "nothing"
  expect mistake_after(field, "{name}={outside}").contains("{name} must be a number from")
}

test "a segment that goes nowhere is refused" {
  expect mistake_after("line x=10", "line x=0") == "6: the length must be at least 0.001 mm"
  expect mistake_after("degrees=90", "degrees=0") == "7: the length must be at least 0.001 mm"
  expect mistake_after("center_y=5", "center_y=0") == "7: the radius must be at least 0.001 mm"
}

test "nothing may be missing, repeated or misspelled" {
  expect mistake_after(" backlash=0.01", "") == "4: backlash is missing"
  expect mistake_after("corner_jump", "corner_jmp") == "2: unknown field 'corner_jmp'"
  expect mistake_after("mass=20", "mass=20 mass=30") == "4: mass is given twice"
  expect mistake_after("mass=20", "mass 20")
    == "4: expected NAME=VALUE with no spaces, but found 'mass'"
  expect mistake_after("y_axis", "x_axis") == "4: x_axis is given twice"
  expect mistake_after("line", "start") == "6: start is given twice"
  expect mistake_after("start", "#") == "6: the path has to begin with a start line"
  expect mistake_after("arc", "spline").ends_with("line or arc, but found 'spline'")
  expect mistake_after(whole_job, job_head) == "there's no line or arc to cut"

  keyword = each("goal", "planner", "x_axis", "y_axis")
  expect mistake_after(keyword, "#") == "there's no {keyword} line"
}

test "a damaged file is refused, or is still one unbroken path" (position: u16, new_byte: u8?) {
  var input = copy whole_job.bytes
  index = Int(position) % input.size
  if new_byte is some(byte) { input[index] = byte } else { input.truncate(index) }
  parsed = parse(input) catch _ { return }
  for next in 1..parsed.path.size {
    gap = parsed.path[next].shape.point_at(0.0) - parsed.path[next - 1].shape.point_at(1.0)
    expect gap.length() < 1e-6
  }
}

// The fields that may have a point, and whether it might be meant for thousands there.
const number_fields: List<(Text, Bool)> = [
  ("tolerance=0.05", false),
  ("zone=1", false),
  ("acceleration=1000", true),
  ("corner_jump=600", true),
  ("mass=60", true),
  ("mass=20", true),
  ("position_gain=50", false),
  ("velocity_gain=18000", true),
  ("velocity_gain=9000", true),
  ("integral_gain=9e5", true),
  ("feedforward=0.5", false),
  ("friction=40", true),
  ("friction=5", true),
  ("viscous_friction=80", true),
  ("backlash=0.02", false),
  ("x=0", false),
  ("y=0", false),
  ("center_x=10", false),
  ("center_y=5", false),
  ("degrees=90", false),
]

// Returns the two spellings that are suggested, if the job is refused for having two meanings.
fn advice_for(field: Str, value: Str) -> (Text, Text)? {
  name = field.cut('=').0
  text = whole_job.replace("goal", "goal zone=1")
  line_number = text.cut_text(" {field}").0.count("\n") + 1
  _ = parse(text.replace(" {field}", " {name}={value}")) catch mistake {
    words = mistake.message.words().list()
    if not mistake.message.contains("two meanings") { return none }
    expect mistake.line_number == line_number and words[0] == "{name}={value}"
    return (words[5], words[12])
  }

  none
}

type Whole = Int where 0 <= it <= 2000
type Fraction = Int where 0 <= it <= 9999
type Width = Int where 0 <= it <= 4

test "a number is refused just if it's also how a German writes thousands" (
  whole: Whole,
  width: Width,
  fraction: Fraction,
) {
  for (field, may_be_thousands) in number_fields {
    for sign in ["", "+", "-"] {
      for places in 0..=4 {
        digits = "{whole.zero_pad(width)}.{fraction.zero_pad(4)[..places]}"
        number = digits.replace(".", "").to_int() else panic("these are digits")
        is_german = 1000 <= number < 1_000_000 and digits == number.with_commas().replace(",", ".")
        advice = advice_for(field, sign + digits)
        expect (advice is not none) == (may_be_thousands and is_german and sign != "-")

        // Either spelling has the meaning that's promised, and no other.
        (thousands, decimal) = advice else continue
        expect thousands.to_float() == F64(number) and decimal.to_float() == digits.to_float()
        expect advice_for(field, thousands) is none and advice_for(field, decimal) is none
      }
    }
  }
}

test "a number with an exponent or no digit before its point has one meaning" {
  value = each("2.000e3", "2.0e3", "2e3", "1e1.000", ".500", "+.500", "++2.000", "a.bcd")
  expect advice_for("friction=40", value) is none
}
