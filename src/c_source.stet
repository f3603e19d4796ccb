// Writes a passing table as C99, with a function that does the arithmetic that was checked.
import ./c_steps
import ./lookup { Segment, Storage }
import ./report
import ./verify { Passed }

// What each name in the C begins with.
pub type Prefix = Text where is_identifier(it), "must be a letter and then letters, digits or _"

const numbers_per_line = 8

fn is_identifier(name: Str) -> Bool {
  name.get(0) is some(first)
    and first.is_letter()
    and name.bytes.all(byte => byte.is_letter() or byte.is_digit() or byte == '_')
}

pub fn file(passed: Passed, prefix: Prefix) -> Text {
  proved require c_steps.can_be_written(passed)

  table = passed.table
  var text = report.summary(passed).lines().map(line => "// {line}\n").join("")
  text.add("#include <stdint.h>\n\n")
  text.add(array(table.storage, "{prefix}_entries", table.entries.map(entry => Int(entry))))

  if table.spacing is :crowded(segments) {
    proof lookup.starts_are_inputs(table)
    starts = segments.map(segment => Int(segment.start))
    text.add(array(lookup.input_storage(table.domain.bits), "{prefix}_starts", starts))
    text.add(array(:unsigned8, "{prefix}_shifts", segments.map(segment => Int(segment.shift))))
  }

  text + function(passed, prefix)
}

fn array(storage: Storage, name: Str, numbers: [Int]) -> Text {
  proved require every number in numbers { storage.lowest <= number <= storage.highest }

  var text = "static const {storage.c_name} {name}[{numbers.size}] = \{\n"
  for line in numbers.chunks(numbers_per_line) {
    text.add("    {line.map(number => "{number},").join(" ")}\n")
  }

  text + "};\n\n"
}

// c_steps.stet follows these lines, to prove that each step stays in range. Change the two
// together.
fn function(passed: Passed, prefix: Str) -> Text {
  table = passed.table
  signed = "int{passed.job.device.width}_t"
  input = lookup.input_storage(table.domain.bits)
  (first, last) = (table.domain.first, table.domain.last)

  // A compiler may warn of a comparison that can't be true.
  var lines = List<Text>()
  if table.named.below is some(value) {
    lines.push("if (x < {first}) return {constant(value)};")
  } else if first > 0 {
    lines.push("if (x < {first}) x = {first};")
  }

  if table.named.above is some(value) {
    lines.push("if (x > {last}) return {constant(value)};")
  } else if last < input.highest {
    lines.push("if (x > {last}) x = {last};  // Don't read past the table.")
  }

  if first > 0 and table.spacing is not :crowded(_) {
    lines.push("x = ({input.c_name})(x - {first});  // Count from the first entry's input.")
  }

  lines.append(match table.spacing {
    :every_input => ["return ({signed}){prefix}_entries[x];"]
    :even(shift) => even_location(shift, signed) + interpolation(passed, prefix, signed)
    :crowded(segments) =>
      crowded_location(segments, prefix, signed) + interpolation(passed, prefix, signed)
  })

  body = lines.map(line => "    {line}\n").join("")
  "{signed} {prefix}_lookup({input.c_name} x) \{\n{body}}\n"
}

// C reads the digits before it applies the sign, and no signed type holds those of -2^63.
fn constant(value: Int) -> Text {
  if value == Int.min_value() { "{value + 1} - 1" } else { "{value}" }
}

// Both ways of locating x leave its segment in i, with that segment's shift and x's offset in it.
fn even_location(shift: Int, signed: Str) -> List<Text> {
  [
    "const uint8_t shift = {shift};",
    "u{signed} i = (u{signed})x >> shift;",
    "{signed} offset = ({signed})(x & {(1 << shift) - 1}u);",
  ]
}

fn crowded_location(segments: [Segment], prefix: Str, signed: Str) -> List<Text> {
  [
    "u{signed} i = 0, last = {segments.size - 1};",
    "while (i < last) \{",
    "    u{signed} middle = last - ((last - i) >> 1);",
    "    if ({prefix}_starts[middle] <= x) i = middle; else last = middle - 1;",
    "}",
    "uint8_t shift = {prefix}_shifts[i];",
    "{signed} offset = ({signed})(x - {prefix}_starts[i]);",
  ]
}

fn interpolation(passed: Passed, prefix: Str, signed: Str) -> List<Text> {
  // A whole step may be one more than the signed type holds, so it's halved as an unsigned one.
  bias = match passed.job.device.rounding {
    :nearest => " + ({signed})(((u{signed})1 << shift) >> 1)"
    :down => ""
  }

  [
    "{signed} left = ({signed}){prefix}_entries[i];",
    "{signed} rise = ({signed}){prefix}_entries[i + 1] - left;",
    "{signed} product = rise * offset{bias};",
    "return left + (product >> shift);  // >> must round a negative number down.",
  ]
}
