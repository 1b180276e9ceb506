// These tests run the real server on a simulated network, disk and clock.
import server/access_test { Customer }
import server/request_search
import server/scenarios { Reply, TestClient, anonymous, as_user, kill, start }
import ./samples { colors, form, question, required }

fn with_server(scenario: fn()) { scenarios.run(main, scenario) }

fn sign_up(name: Str) -> TestClient {
  as_user(name).with_login(anonymous().post("/join", "name={name}&password={name}+password", :form))
}

fn log_in(name: Str) -> TestClient {
  as_user(name)
    .with_login(anonymous().post("/login", "name={name}&password={name}+password", :form))
}

// Returns the new form's path.
fn publish(owner: TestClient, items: [Text]) -> Text {
  "/forms/{owner.post("/forms", form(items, "{owner.name}'s form")).text_at("id")}"
}

test "a form outlasts a crash, and any member who has its id can read it" with scenarios {
  with_server(() => {
    (ann, bo) = (sign_up("ann"), sign_up("bo"))
    path = publish(ann, [question("age", "number", required + `,"min":0,"max":99.5`)])
    kill()
    start([])
    expect bo.get(path).json_at("items.0.question")
      == `{"type":"number","id":"age","label":"A question","required":true,"min":0,"max":99.5,"whole":false}`
    expect anonymous().get(path).status() == 401
    expect bo.get("/forms/other").status() == 404
  })
}

test "a draft with problems is refused" with scenarios {
  with_server(() => {
    ann = sign_up("ann")
    expect ann.post("/forms", form([], " ")).status() == 400
    reply = ann.post("/forms", form([question("a", "text"), question("a", "date")]))
    expect reply.status() == 422 and reply.text_at("problems.0.path") == "items[1].question.id"
  })
}

fn set_up_customer(name: Str) -> Customer {
  (owner, spare) = (sign_up(name), log_in(name))
  _ = publish(owner, [question("color", "choice", colors)])
  Customer { people: [owner], leavers: [(spare, spare.new_request("POST", "/logout", ""))] }
}

// This finds every route, and fails if one owner can see or change another's data.
test "each route keeps owners apart" with scenarios {
  set_time_limit(5m)

  // Whoever has a form's id may read its questions.
  access_test.run(with_server, set_up_customer, [:shared_input("GET /forms/:id", "id")])
}

// This sends thousands of generated requests, and fails if one breaks a rule in state.stet, causes
// a panic or gets a 500.
test "no sequence of requests breaks a rule" (seed: request_search.Seed) with scenarios {
  request_search.run(with_server, seed, set_up_customer)
}
