// The routes for the test numbers, which proposals are judged by.
import error
import json { Json }
import server/http { Request, Response, SignedIn }
import server/store
import server/verbs { Verbs }
import ./access
import ./digits { Number }
import ./impact { Label, TestNumber }
import ./state { database }

pub fn add_routes(edit router: http.Router<Text>) {
  router.read("GET /api/test-numbers", list)
  router.with(
    http.Options { max_body: 2_000_000 },
    group => group.write("POST /api/test-numbers", add),
  )
  router.write("DELETE /api/test-numbers/:number", remove)
}

data TestNumbers is Json { numbers: List<TestNumber> }

fn list(_: SignedIn<Text>, request: Request) -> TestNumbers {
  database.read(request, state => TestNumbers { numbers: state.all_test_numbers() })
}

// Adds all of the numbers, or none of them.
fn add(caller: SignedIn<Text>, request: Request, new: TestNumbers) -> Response {
  database.write(request, caller, (state, tx) => {
    access.permit(tx, :add_test_numbers)
    store_all(edit state.test_numbers, new.numbers)
    http.empty(204)
  })
}

fn store_all(edit stored: store.Table<Number, Label>, numbers: [TestNumber]) {
  // No number is dropped without a refusal, which would hide what a proposal does to it.
  claim if succeeds {
    every entry in numbers { stored.row(entry.number) == some(entry.label) }
  }

  // No label is overwritten.
  claim every number: Number {
    if (old stored).row(number) is some(label) { stored.row(number) == some(label) }
  }

  // It's all one change to the table, as the proofs of `State.rules` need to know.
  claim stored.has_same_origin(old stored)

  for index, entry in numbers {
    if stored.has(entry.number) {
      fail error.conflict("numbers[{index}] is already a test number", code: "duplicate_number")
    }

    stored.insert(entry.number, entry.label)
  }
}

fn remove(caller: SignedIn<Text>, request: Request, number: Number) -> Response {
  database.write(request, caller, (state, tx) => {
    access.permit(tx, :remove_test_number)
    if not state.test_numbers.has(number) { fail error.not_found() }
    state.test_numbers.remove(number)
    http.empty(204)
  })
}
