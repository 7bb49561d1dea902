// A proposal's changed test numbers, as a CSV file.
import csv
import server/http { Request, Response, SignedIn }
import server/sheets
import server/verbs { Verbs }
import ./review
import ./routing { Route }
import ./state { database }

pub fn add_routes(edit router: http.Router<Text>) {
  router.read("GET /proposals/:id/changes.csv", download)
}

const columns: List<Text> = [
  "number", "label",
  "destination_before", "digits_before", "rule_before",
  "destination_after", "digits_after", "rule_after",
]

fn download(_: SignedIn<Text>, request: Request, id: Str) -> Response {
  database.read(request, state => {
    shown = review.of(state, id)

    // `:words` stops a spreadsheet from dropping a number's leading zeros, or running a label.
    var sheet = csv.Writer.for_people(',', List.filled(columns.size, csv.ColumnFormat.words))
    sheet.write_row(columns)
    for change in shown.list.changes {
      sheet.write_cell(change.tested.number)
      sheet.write_cell(change.tested.label)
      write_route(edit sheet, change.before)
      write_route(edit sheet, change.after)
      sheet.end_row()
    }

    sheets.download("proposal-{id}-revision-{shown.proposal.base}.csv", sheet)
  })
}

fn write_route(edit sheet: csv.Writer, route: Route?) {
  sheet.write_cell(route?.destination.describe() else "unrouted")
  sheet.write_cell(route?.digits else "")
  sheet.write_cell(route?.rule else "")
}
