// The routes for the test numbers, which proposals are judged by.
import error
import json { Json }
import server/http { Request, Response, SignedIn }
import server/verbs { Verbs }
import ./digits { Number }
import ./state { database, Label }

pub fn add_routes(edit router: http.Router<Text>) { router.write("POST /api/test-numbers", add) }

data Entry is Json { number: Number, label: Label = "" }
data Entries is Json { numbers: List<Entry> }

// Adds all of the numbers, or none of them.
fn add(caller: SignedIn<Text>, request: Request, new: Entries) -> Response {
  database.write(request, caller, (state, _) => {
    for index, entry in new.numbers {
      if state.test_numbers.has(entry.number) {
        fail error.conflict("numbers[{index}] is already a test number", code: "duplicate_number")
      }

      state.test_numbers.insert(entry.number, entry.label)
    }

    http.empty(204)
  })
}
