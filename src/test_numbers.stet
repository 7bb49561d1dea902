// The routes for the test numbers, which proposals are judged by.
import error
import json { Json }
import server/http { Request, Response, SignedIn }
import server/verbs { Verbs }
import ./access
import ./impact { TestNumber }
import ./state { database }

pub fn add_routes(edit router: http.Router<Text>) { router.write("POST /api/test-numbers", add) }

data TestNumbers is Json { numbers: List<TestNumber> }

// Adds all of the numbers, or none of them.
fn add(caller: SignedIn<Text>, request: Request, new: TestNumbers) -> Response {
  database.write(request, caller, (state, tx) => {
    access.permit(tx.role, :add_test_numbers)
    for index, entry in new.numbers {
      if state.test_numbers.has(entry.number) {
        fail error.conflict("numbers[{index}] is already a test number", code: "duplicate_number")
      }

      state.test_numbers.insert(entry.number, entry.label)
    }

    http.empty(204)
  })
}
