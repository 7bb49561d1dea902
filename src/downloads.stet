// A proposal's changed test numbers, and its ranges, as CSV files.
import csv
import error
import server/http { Request, Response, SignedIn }
import server/sheets
import server/verbs { Verbs }
import ./review
import ./routing { Route }
import ./state { database, State }
import ./survey { TestedRange }
import ./turns

pub fn add_routes(edit router: http.Router<Text>) {
  router.with(turns.options, slow => {
    slow.read("GET /proposals/:id/changes.csv", download_list)
    slow.read("GET /proposals/:id/ranges.csv", download_ranges)
  })
}

const route_columns: List<Text> = [
  "destination_before", "digits_before", "rule_before",
  "destination_after", "digits_after", "rule_after",
]

const list_columns: List<Text> = ["number", "label"] + route_columns

const range_columns: List<Text> =
  ["pattern", "is_whole", "count", "tested", "example"] + route_columns

fn download_list(_: SignedIn<Text>, request: Request, id: Str) -> Response {
  turns.wait_for(() => database.read(request, state => list_csv(state, id)))
}

fn list_csv(state: State, id: Str) -> Response {
  claim before sheets.download(name, _) {
    name.ends_with("-not-kept.csv") == (state.is_list_kept(id) == some(false))
  }

  shown = review.of(state, id)

  // `:words` stops a spreadsheet from dropping a number's leading zeros, or running a label.
  var sheet = csv.Writer.for_people(',', List.filled(list_columns.size, csv.ColumnFormat.words))
  sheet.write_row(list_columns)
  for change in shown.list.changes {
    sheet.write_cell(change.tested.number)
    sheet.write_cell(change.tested.label)
    write_route(edit sheet, change.before)
    write_route(edit sheet, change.after)
    sheet.end_row()
  }

  warning = if shown.is_list_kept == some(false) { "-not-kept" } else { "" }
  sheets.download("proposal-{id}-revision-{shown.proposal.base}{warning}.csv", sheet)
}

fn download_ranges(_: SignedIn<Text>, request: Request, id: Str) -> Response {
  (shown, surveyed) = review.with_survey(request, id)
  sheet = match surveyed {
    :worked_out(found) => ranges_sheet(found.ranges)
    :gave_up(reason) =>
      fail error.conflict("The ranges couldn't be worked out. {reason.explanation}")
  }

  sheets.download("proposal-{id}-revision-{shown.proposal.base}-ranges.csv", sheet)
}

fn ranges_sheet(ranges: [TestedRange]) -> csv.Writer {
  // `:words` would also mark true and false, which a spreadsheet reads rightly.
  formats =
    range_columns.map<csv.ColumnFormat>(name => if name == "is_whole" { :general } else { :words })
  var sheet = csv.Writer.for_people(',', formats)
  sheet.write_row(range_columns)
  for TestedRange { range, tested } in ranges {
    sheet.write_cell(range.pattern)
    sheet.write_cell("{range.is_whole}")
    sheet.write_cell(range.count.text())
    sheet.write_cell("{tested}")
    sheet.write_cell(range.example)
    write_route(edit sheet, range.before)
    write_route(edit sheet, range.after)
    sheet.end_row()
  }

  sheet
}

fn write_route(edit sheet: csv.Writer, route: Route?) {
  sheet.write_cell(route?.destination.describe() else "unrouted")
  sheet.write_cell(route?.digits else "")
  sheet.write_cell(route?.rule else "")
}
