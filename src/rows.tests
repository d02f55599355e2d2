import ./fixtures { at }

const header = "sample,temperature_k,field_t,status,low_a,high_a,readings,discarded,reason,note"

test "a row is found by its values, however they and its lines are written" {
  ending = each("\n", "\r\n")
  table = parse("{header}{ending}\"a, b\",20.00000,2e0,bracketed,7.50,008,12.0,1,drifted,x{ending}")
  row = table.get(("a, b", at(20, 2))) else panic("it has that row")
  expect row.finding.bracket == Bracket.between(7.5, 8)
  expect (row.finding.readings, row.finding.discarded) == (12, 1)
  expect row.reason == :drifted and row.note == "x" and table.size == 1
}

test "a header alone is a table, and nothing less is" {
  expect parse(each("{header}", "{header}\n", "\u{feff}{header}\r\n\r\n")).is_empty()
  expect parse(each("", "\n")) fails BadTable { line: 1, problem: "the table is empty" }
}

test "another header is refused" {
  other = each("{header},more", header.replace("low_a,high_a", "high_a,low_a"), "time_s,event")
  expect parse("{other}\n") fails BadTable { line: 1, .. }
}

test "the finest and the largest numbers are accepted" {
  expect parse("{header}\na,0.001,0.0001,bracketed,0,0.000001,0,0,,").size == 1
  expect parse("{header}\na,10000,10000,lower_bound,1000000,,0,0,above_max,").size == 1
}

table Mistake     | row: Str                              | problem: Str {
  too_few         | "b,20,0,bracketed,0,5,1,0,"           | "10 cells, and not 9"
  too_many        | "b,20,0,bracketed,0,5,1,0,,,"         | "10 cells, and not 11"
  open_quote      | `b,20,0,bracketed,0,5,1,0,,"cut`      | "a quote isn't closed"
  unknown_status  | "b,20,0,done,0,5,1,0,,"               | "the status is unknown"
  unknown_reason  | "b,20,0,bracketed,0,5,1,0,resolved,"  | "the reason is unknown"
  cut_reason      | "b,20,0,bracketed,0,5,1,0,safety,"    | "the reason is unknown"
  no_temperature  | "b,,0,bracketed,0,5,1,0,,"            | "temperature_k isn't a number"
  malformed       | "b,20,0,bracketed,0,5 A,1,0,,"        | "high_a isn't a number"
  no_count        | "b,20,0,bracketed,0,5,,0,,"           | "readings isn't a number"
  negative_field  | "b,20,-1,bracketed,0,5,1,0,,"         | "field_t can't be negative"
  negative_end    | "b,20,0,bracketed,-1,5,1,0,,"         | "low_a can't be negative"
  negative_count  | "b,20,0,bracketed,0,5,1,-1,,"         | "discarded can't be negative"
  fine_kelvin     | "b,20.0001,0,bracketed,0,5,1,0,,"     | "too fine"
  fine_field      | "b,20,0.00001,bracketed,0,5,1,0,,"    | "too fine"
  fine_end        | "b,20,0,bracketed,0,5.0000001,1,0,,"  | "too fine"
  fine_count      | "b,20,0,bracketed,0,5,1.5,0,,"        | "too fine"
  large_kelvin    | "b,10000.001,0,bracketed,0,5,1,0,,"   | "temperature_k is too large"
  large_field     | "b,20,10001,bracketed,0,5,1,0,,"      | "field_t is too large"
  large_end       | "b,20,0,bracketed,0,1000001,1,0,,"    | "high_a is too large"
  large_count     | "b,20,0,bracketed,0,5,1e19,0,,"       | "too large"
  no_low_end      | "b,20,0,bracketed,,5,1,0,,"           | "doesn't fit"
  no_high_end     | "b,20,0,bracketed,5,,1,0,drifted,"    | "doesn't fit"
  bound_with_high | "b,20,0,lower_bound,5,6,1,0,drifted," | "doesn't fit"
  bound_with_none | "b,20,0,lower_bound,,,1,0,drifted,"   | "doesn't fit"
  bound_of_zero   | "b,20,0,lower_bound,0,,1,0,drifted,"  | "doesn't fit"
  skip_with_low   | "b,20,0,skipped,0,,1,0,drifted,"      | "doesn't fit"
  skip_with_high  | "b,20,0,skipped,,5,1,0,drifted,"      | "doesn't fit"
  equal_ends      | "b,20,0,bracketed,5,5.0,1,0,,"        | "low_a has to be below high_a"
  backward_ends   | "b,20,0,bracketed,6,5,1,0,,"          | "low_a has to be below high_a"
  bare_bound      | "b,20,0,lower_bound,5,,1,0,,"         | "a reason or a high_a"
  bare_skip       | "b,20,0,skipped,,,0,0,,"              | "a reason or a high_a"
  repeated        | "a,20.0,0.00,bracketed,0,5,1,0,,"     | "already has a row"
}

test "the first bad row is refused, by its line" {
  mistake = each(Mistake.all)
  good = "a,20,0,bracketed,0,5,1,0,,\"a note of\ntwo lines\""
  _ = parse("{header}\n{good}\n{mistake.row}\nanother bad row\n") catch bad {
    expect bad.line == 4 and bad.problem.contains(mistake.problem)
    return
  }

  panic("it was accepted")
}

test "no cell makes the reader panic" (cell: Text) {
  var cells: List<Text> = "a,20,0,bracketed,0,5,1,0,,".split(',').map(part => "{part}")
  cells[each(0..10)] = cell
  _ = parse("{header}\n{cells.join(",")}") catch bad { expect bad.line >= 2 }
}
