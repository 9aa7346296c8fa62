// The routes by which engineers say what they expect of every merchant.
import error
import json { Json }
import server/http { Created, Reply, Request, Response, SignedIn }
import server/verbs { Verbs }
import ./names { Title }
import ./patterns { Pattern }
import ./state { database, Expectation }

// Each event is followed through every expectation in the change that saves it.
const max_expectations = 50

pub fn add_routes(edit router: http.Router<Text>) {
  router.read("GET /expectations", list)
  router.write("POST /expectations", define)
}

pub data ExpectationView { id: Text, title: Text, pattern: Pattern }
pub ExpectationView is Json

pub fn view(id: Str, expectation: Expectation) -> ExpectationView {
  ExpectationView { id, title: expectation.title, pattern: expectation.pattern }
}

data Expectations is Json { expectations: List<ExpectationView> }

fn list(_: SignedIn<Text>, request: Request) -> Expectations {
  database.read(request, state => Expectations {
    expectations: state.expectations.all().map(row => view(row.key(), row.value())),
  })
}

data NewExpectation is Json { title: Title, pattern: Pattern }

fn define(engineer: SignedIn<Text>, request: Request, new: NewExpectation) -> Response {
  database.write(request, engineer, (state, tx) => {
    if state.expectations.size() >= max_expectations {
      fail error.conflict("There can be {max_expectations} expectations at most.", code: "too_many")
    }

    id = tx.new_id()
    expectation = Expectation { title: new.title, pattern: new.pattern }
    state.expectations.insert(id, expectation)
    Created(view(id, expectation)).respond()
  })
}
