// The rows of the table that `measure` prints, and how to read such a table back.
import csv
import ./bracket { Bracket, Finding }
import ./units { Amps, Current, Field, Kelvin, Setting, Temperature, Tesla }

pub const results_header: List<Text> = [
  "sample", "temperature_k", "field_t", "status", "low_a", "high_a", "readings", "discarded",
  "reason", "note",
]

// What a table says of one sample at one setting. Its finding is all from one ramp.
pub data Row { finding: Finding, reason: Reason?, note: Text }

pub type Reason =
  | above_max
  | safety_stop
  | drifted
  | no_reading
  | supply_fault
  | out_of_range
  | unstable
  | blocked

pub type Status = bracketed | lower_bound | skipped

pub fn status(bracket: Bracket) -> Status {
  if bracket.is_open() { return :skipped }
  if bracket.high is none { :lower_bound } else { :bracketed }
}

// The rows by their sample's name and their setting.
pub type Table = Map<(Text, Setting), Row>

pub data BadTable { line: Int, problem: Text }

type BadRow { problem: Text }

pub fn parse(source: Str) -> Table {
  var reader = csv.reader(source, ','), table = Table()
  {
    if not reader.next() { fail BadRow { problem: "the table is empty" } }
    if reader.row != results_header {
      fail BadRow { problem: "the header has to be {results_header.join(",")}" }
    }

    while reader.next() {
      (point, row) = parse_row(reader.row)
      if table.has(point) { fail BadRow { problem: "this point already has a row" } }
      table[point] = row
    }
  } catch e {
    fail match e {
      BadRow(bad) => BadTable { line: reader.line, problem: bad.problem }
      csv.ParseError(bad) => BadTable { line: bad.line, problem: "{bad.kind.message()}" }
    }
  }

  table
}

fn parse_row(cells: [Text]) -> ((Text, Setting), Row) {
  [name, temperature, field, status_name, low, high, readings, discarded, reason, note] = cells
    else fail BadRow { problem: "a row needs {results_header.size} cells, and not {cells.size}" }
  setting = Setting {
    temperature: Temperature.of(number<Kelvin>("temperature_k", temperature))
      else fail too_large("temperature_k"),
    field: Field.of(number<Tesla>("field_t", field)) else fail too_large("field_t"),
  }

  finding = Finding {
    bracket: parse_bracket(status_name, parse_end("low_a", low), parse_end("high_a", high)),
    readings: number<Count>("readings", readings).units,
    discarded: number<Count>("discarded", discarded).units,
  }

  row = Row { finding, reason: Reason.from_name(reason), note }
  if row.reason is none and reason != "" { fail BadRow { problem: "the reason is unknown" } }
  if row.reason is none and finding.bracket.high is none {
    fail BadRow { problem: "a row needs a reason or a high_a" }
  }

  ((name, setting), row)
}

fn parse_bracket(status_name: Str, low: Current?, high: Current?) -> Bracket {
  stated = Status.from_name(status_name) else fail BadRow { problem: "the status is unknown" }
  bracket = Bracket.between(low else 0, high)
    else fail BadRow { problem: "low_a has to be below high_a" }
  if stated != status(bracket) or (low is none) != (stated is :skipped) {
    fail BadRow { problem: "the status doesn't fit low_a and high_a" }
  }

  bracket
}

fn parse_end(column: Str, cell: Str) -> Current? {
  if cell == "" { return none }
  Current.of(number<Amps>(column, cell)) else fail too_large(column)
}

type Count = Decimal(0)

fn number<D: Decimal>(column: Str, cell: Str) -> D {
  value = D.read(cell)
    else fail BadRow { problem: "{column} isn't a number, or is too fine or too large" }
  if value.units < 0 { fail BadRow { problem: "{column} can't be negative" } }
  value
}

fn too_large(column: Str) -> BadRow { BadRow { problem: "{column} is too large" } }
