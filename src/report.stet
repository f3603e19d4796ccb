// Describes passing tables for a person to read.
import unicode
import ./device { Device }
import ./extremes
import ./fraction { Fraction }
import ./lookup { Table }
import ./search { Found }
import ./verify { Passed, Reading }

// The comparison, and then the smallest table's summary, arithmetic and entries.
pub fn full(found: Found) -> Text {
  chosen = found.smallest()
  [
    comparison(found),
    summary(chosen),
    arithmetic(chosen.table, chosen.job.device),
    entry_rows(chosen.table),
  ].join("\n")
}

fn comparison(found: Found) -> Text {
  var rows: List<List<Text>> = [["layout", "entries", "bytes", "worst error", "at input"]]
  rows.push(comparison_row(found.even))
  if found.crowded is some(crowded) { rows.push(comparison_row(crowded)) }
  unicode.format_table(rows, [:left, :right, :right, :right, :right])
}

fn comparison_row(passed: Passed) -> List<Text> {
  table = passed.table
  [
    "{layout_name(table)}",
    "{table.entries.size}",
    "{table.bytes()}",
    worst_error(passed),
    "{passed.worst.input}",
  ]
}

pub fn summary(chosen: Passed) -> Text {
  (table, worst, curve) = (chosen.table, chosen.worst, chosen.job.curve)
  var text = "Smallest table found: {layout_name(table)}, "
    + "{counted(table.entries.size, "entry", "entries")} of {table.storage.c_name}, "
    + "{counted(table.bytes(), "byte", "bytes")}.\n"
    + "Worst input: {worst.input} gives {worst.output}, where the curve is "
    + "{curve.at(worst.input).decimal(:half_even)}. The error is {worst_error(chosen)}.\n"
    + "All {1 << curve.domain.bits} inputs were checked, and nothing overflows signed "
    + "{chosen.job.device.width}-bit arithmetic.\n"
  text.add(direction_lines(chosen))
  if table.domain.is_chosen { text.add(outside_lines(table)) }

  text.add(zone_lines(chosen))
  if chosen.job.output_limits is some(limits) {
    outputs = extremes.output_range(chosen)
    text.add("The outputs run from {outputs.first} to {outputs.last}, within {limits}.\n")
  }

  text
}

// The library's `with_noun` would put commas in the number.
fn counted(count: Int, singular: Str, plural: Str) -> Text {
  "{count} {if count == 1 { singular } else { plural }}"
}

// Each line has to hold of the curve, and of the output as well, since a level curve's steps are
// free.
fn direction_lines(chosen: Passed) -> Text {
  of_curve = chosen.job.curve.direction()
  if of_curve is :turning { return "" }

  of_output = chosen.output_direction()
  var text = ""
  if not (of_curve.ever_falls or of_output.ever_falls) { text.add("The output never falls.\n") }
  if not (of_curve.ever_rises or of_output.ever_rises) { text.add("The output never rises.\n") }
  text
}

fn outside_lines(table: Table) -> Text {
  (domain, named) = (table.domain, table.named)
  nearer_end = "the output of the nearer end"
  if named.below is none and named.above is none {
    return "Inputs outside {domain.working_range()} give {nearer_end}.\n"
  }

  below = named.below.map(value => "{value}") else nearer_end
  above = named.above.map(value => "{value}") else nearer_end
  "Inputs below {domain.first} give {below}.\nInputs above {domain.last} give {above}.\n"
}

fn zone_lines(chosen: Passed) -> Text {
  zones = chosen.job.zones.given
  var text = ""
  for index, worst in extremes.worst_in_zones(chosen) {
    text.add(zone_line("In {zones[index].inputs}", zones[index].allowed_error, worst))
  }

  if not zones.is_empty() and extremes.worst_elsewhere(chosen) is some(worst) {
    text.add(zone_line("Elsewhere", chosen.job.allowed_error, worst))
  }

  text
}

// Both errors are rounded the same way, so that the worst never looks larger than what's allowed.
fn zone_line(opening: Str, allowed_error: Fraction, worst: Reading) -> Text {
  "{opening} the allowed error is {allowed_error.decimal(:ceiling)}, and the worst is "
    + "{worst.error.decimal(:ceiling)}, at input {worst.input}.\n"
}

// This is rounded up, so that a table never looks better than it is.
fn worst_error(passed: Passed) -> Text { passed.worst.error.decimal(:ceiling) }

fn layout_name(table: Table) -> Str {
  match table.spacing {
    :every_input | :even(_) => "even"
    :crowded(_) => "crowded"
  }
}

// People write these lines in the device's width, so each one has to be a step that was checked.
// That rules out a whole step, 1 << shift, which may be one more than the width holds.
fn arithmetic(table: Table, device: Device) -> Text {
  first = table.domain.first
  (opening, place, operand) = if table.domain.is_chosen {
    (outside_steps(table), "x - {first}", "(x - {first})")
  } else {
    ("", "x", "x")
  }

  (unsigned, location, half, shift) = match table.spacing {
    :every_input =>
      return "For an input x, where only x is unsigned:\n{opening}  output = entry[{place}]\n"
    :even(shift) => (
      "x and i",
      "  i = {operand} >> {shift}\n  offset = {operand} & {(1 << shift) - 1}\n",
      "{device.bias(shift)}",
      "{shift}",
    )
    :crowded(_) => (
      "x, i and input[i]",
      "  i = the last row with input[i] <= x\n  offset = x - input[i]\n",
      "1 << (shift[i] - 1), or 0 if shift[i] is 0",
      "shift[i]",
    )
  }

  (half_line, product) = match device.rounding {
    :nearest => ("  half = {half}\n", "rise * offset + half")
    :down => ("", "rise * offset")
  }

  "For an input x, where >> rounds down, and only {unsigned} are unsigned:\n{opening}{location}"
    + "{half_line}  rise = entry[i + 1] - entry[i]\n"
    + "  output = entry[i] + (({product}) >> {shift})\n"
}

fn outside_steps(table: Table) -> Text {
  (first, last) = (table.domain.first, table.domain.last)
  var text = ""
  if table.named.below is some(value) { text.add("  if x < {first}: output = {value}, and stop\n") }
  if table.named.above is some(value) { text.add("  if x > {last}: output = {value}, and stop\n") }
  text + "  x = min(max(x, {first}), {last})\n"
}

fn entry_rows(table: Table) -> Text {
  var rows: List<List<Text>> = [["i", "input", "entry"]]
  for index, entry in table.entries { rows.push(["{index}", "{table.input_at(index)}", "{entry}"]) }

  if table.spacing is :crowded(segments) {
    rows[0].push("shift")
    for index, segment in segments { rows[index + 1].push("{segment.shift}") }

    // This column is stored, and the last entry's place may be more than an input's type holds.
    rows[table.entries.size][1] = ""
  }

  unicode.format_table(rows, [:right, :right, :right, :right])
}
