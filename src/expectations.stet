// The routes by which engineers say what they expect of every merchant.
import error
import json { Json }
import server/http { Created, Reply, Request, Response, SignedIn }
import server/jobs
import server/verbs { Verbs }
import ./cases
import ./names { Title }
import ./patterns { Pattern }
import ./queries { Only }
import ./state { database, Expectation }

// Each event is followed through every expectation in the change that saves it.
const max_expectations = 50

// Reports wait for a step of background work, so each is kept short.
const rows_per_step = 1_000

pub fn add_routes(edit router: http.Router<Text>) {
  router.read("GET /expectations", list)
  router.write("POST /expectations", define)
  router.write("DELETE /expectations/:id", remove)

  router.background(
    () => jobs.when_due(
      database,
      state => state.expectations.times(it => it.steps),
      (state, tx, id) => cases.take_step(edit state, id, tx.now, rows_per_step),
    )
  )
}

// While it's catching up, some of the stored events aren't reflected in its totals yet.
pub data ExpectationView { id: Text, title: Text, pattern: Pattern, is_catching_up: Bool }
pub ExpectationView is Json

pub fn view(id: Str, expectation: Expectation) -> ExpectationView {
  Expectation { title, pattern, phase, .. } = expectation
  ExpectationView { id, title, pattern, is_catching_up: phase is :catching_up(_) }
}

data Expectations is Json { expectations: List<ExpectationView> }

fn list(_engineer: SignedIn<Text>, _: Only, request: Request) -> Expectations {
  database.read(request, state => Expectations {
    expectations: state.in_force().map(((id, expectation)) => view(id, expectation)),
  })
}

data NewExpectation is Json { title: Title, pattern: Pattern }

fn define(engineer: SignedIn<Text>, request: Request, new: NewExpectation) -> Response {
  database.write(request, engineer, (state, tx) => {
    if state.in_force().size >= max_expectations {
      fail error.conflict("There can be {max_expectations} expectations at most.", code: "too_many")
    }

    id = tx.new_id()
    expectation = Expectation(new.title, new.pattern, tx.now)
    state.expectations.insert(id, expectation)
    Created(view(id, expectation)).respond()
  })
}

fn remove(engineer: SignedIn<Text>, request: Request, id: Str) -> Response {
  database.write(request, engineer, (state, tx) => {
    expectation = error.found(state.expectation_in_force(id))
    tx.allow_when_full()  // This edits a row, but it's the only way to free space.
    state.expectations.put(id, Expectation { ..expectation, phase: :removing, step_at: tx.now })
    http.empty(204)
  })
}
