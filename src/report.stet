// Writes what the commands print, as CSV.
import csv
import ./experiment { ChamberSpec }
import ./plan
import ./units { Setting, plain }

fn table_with(header: [Text]) -> csv.Writer {
  var writer = csv.Writer.for_programs(',', :lf)
  writer.write_row(header)
  writer
}

pub fn route_table(chamber: ChamberSpec, route: [Setting]) -> Text {
  var writer = table_with(["temperature_k", "field_t", "travel_s"])
  for at, time in plan.travel_times(chamber, route) {
    writer.write_row([plain(route[at].temperature), plain(route[at].field), plain(time)])
  }

  writer.take_text()
}
