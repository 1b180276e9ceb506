// Accounts, and what an owner, an analyst and any other member may do.
import json
import random
import server/scenarios { TestClient, anonymous, as_user, kill, start }
import ../drawn
import ../main { with_server }
import ../samples { form, question }
import ./helpers { publish, sign_up }

test "logging out ends that session and no other, even after a restart" with scenarios {
  with_server(() => {
    first = sign_up("di")
    expect anonymous().post("/login", "name=di&password=not+her+password", :form).status() == 401
    login = anonymous().post("/login", "name=di&password=di+password", :form)
    expect login.status() == 200
    second = as_user("di").with_login(login)

    expect first.post("/logout", "").status() == 204
    for _ in 0..2 {
      expect first.get("/forms").status() == 401 and second.get("/forms").status() == 200
      kill()
      start([])
    }
  })
}

test "an analyst reads totals and nothing more, until the owner removes them" with scenarios {
  with_server(() => {
    (ann, bo) = (sign_up("ann"), sign_up("bo"))
    path = publish(ann, [question("a", "text")])
    readable = ["{path}/results", "{path}/editions/1/results", "{path}/editions/1"]
    expect bo.put("{path}/analysts/bo", "").status() == 403
    expect ann.put("{path}/analysts/nobody", "").text_at("error") == "unknown_member"
    expect ann.put("{path}/analysts/bo", "").status() == 204
    expect ann.get("{path}/analysts").body == `{"analysts":["bo"]}`

    expect readable.all(page => bo.get(page).status() == 200)
    expect bo.get("/forms").text_at("forms.0.role") == "analyst"
    expect bo.get("{path}/submissions").status() == 403
      and bo.get("{path}/analysts").status() == 403
    expect bo.post("{path}/editions", form([])).status() == 403
    expect bo.delete("{path}/analysts/bo").status() == 403

    expect ann.delete("{path}/analysts/bo").status() == 204
    expect readable.all(page => bo.get(page).status() == 403)
    expect bo.get("/forms").int_at("forms.size") == 0

    // An owner who names themselves is still listed once.
    expect ann.put("{path}/analysts/ann", "").status() == 204
    listed = ann.get("/forms")
    expect listed.int_at("forms.size") == 1 and listed.text_at("forms.0.role") == "owner"
    expect listed.text_at("forms.0.title") == "ann's form"
  })
}

// The access test notes that it can't make up every kind of draft, so this draws them.
test "whatever a draft has in it, only the owner can publish it" (seed: Int) with scenarios {
  with_server(() => {
    (ann, analyst, stranger) = (sign_up("ann"), sign_up("bo"), sign_up("cy"))
    path = publish(ann, [])
    expect ann.put("{path}/analysts/bo", "").status() == 204
    var rng = random.new(seed)
    draft = json.encode_deep(drawn.draft(edit rng))
    for other in [analyst, stranger] {
      expect other.post("{path}/editions", draft).status() == 403
      expect other.post("/forms", draft).status() == 201
    }

    expect anonymous().post("{path}/editions", draft).status() == 401
    expect ann.get("/forms").int_at("forms.size") == 1
    expect ann.post("{path}/editions", draft).int_at("edition") == 2
  })
}

// Either the name is refused, or its member can be given a form's totals and lose them again.
fn try_as_analyst(owner: TestClient, path: Str, name: Str) {
  login = json.object().put("name", name).put("password", "a long password").finish()
  joined = anonymous().post("/join", login)
  if joined.status() == 400 {
    // No account was made. A name with a NUL, or one that's huge once it's trimmed, isn't even
    // looked up.
    has_nul = name.bytes.has(0)
    expect joined.text_at("error") == if has_nul { "bad_request" } else { "bad_name" }
    expect anonymous().post("/login", login).status()
      == if has_nul or name.trim().size > 1_024 { 400 } else { 401 }
    return
  }

  (member, place) = (as_user("new").with_login(joined), "{path}/analysts/{name.percent_encode()}")
  expect owner.put(place, "").status() == 204 and member.get("{path}/results").status() == 200
  expect owner.delete(place).status() == 204 and member.get("{path}/results").status() == 403
}

test "signing up with an email address doesn't make a member whom no owner can name"
    with scenarios {
  with_server(() => {
    ann = sign_up("ann")
    try_as_analyst(ann, publish(ann, []), "bo@example.com")
  })
}

test "whoever can sign up can be made an analyst" (drawn_name: Text) with scenarios {
  with_server(() => {
    ann = sign_up("ann")
    path = publish(ann, [])
    try_as_analyst(ann, path, "x{drawn_name}")
  })
}

test "the same goes for a name with any punctuation, wherever it is" with scenarios {
  with_server(() => {
    ann = sign_up("ann")
    path = publish(ann, [])
    longest = "x".repeat(1_024)
    for odd in ["{longest}x", "{longest}\n", "x{Char(u8(0))}"] { try_as_analyst(ann, path, odd) }
    for mark in " !\"#$%&'()*+,-./:;<=>?@[\\]^_`\{|\}~".chars {
      for name in ["{mark}a", "b{mark}c", "d{mark}"] { try_as_analyst(ann, path, name) }
    }
  })
}
