import json
import server/scenarios { Reply, anonymous, as_user }
import ./scenes { is_refused, sign_up, terms, with_server }

fn send_login(path: Str, name: Str) -> Reply {
  anonymous()
    .post(path, json.object().put("name", name).put("password", "a long password").finish())
}

test "a name with an @ can't sign up, and one with a dot can be a partner" with scenarios {
  with_server(() => {
    for name in ["pat@firm.example", "pat@firm", "@pat", "pat@"] {
      refused = send_login("/join", name)
      expect is_refused(refused, 400, "bad_name") and refused.text_at("message").contains("@")
      expect send_login("/login", name).status() == 401
    }

    by_form = anonymous().post("/join", "name=pat%40firm&password=a+long+password", :form)
    expect is_refused(by_form, 400, "bad_name")

    expect send_login("/join", "pat.smith").status() == 200
    expect sign_up("ann").post("/audits", terms("Acme", "pat.smith")).status() == 201
  })
}

// Tries every name of up to three parts.
fn check_names_with(other: Char) {
  parts: List<Text> = ["", "pat", "@", ".", "{other}"]
  names = Set.of(parts.flat_map(a => parts.flat_map(b => parts.map(c => "{a}{b}{c}"))))
  with_server(() => {
    ann = sign_up("the.auditor")
    var members = Set<Text>()
    for name in names {
      joined = send_login("/join", name)
      expect joined.status() is 200 | 400
      if joined.status() == 200 { members.add(name) }

      // A name with ASCII spaces around it can't sign up, but finds the member without them.
      opened = ann.post("/audits", terms("Acme", name))
      expect opened.status() == if members.has(name.trim()) { 201 } else { 400 }
      if joined.status() == 200 {
        expect as_user("partner").with_login(joined).get("/audits").int_at("items.size") == 1
      }
    }
  })
}

test "whoever can sign up can be named as a partner, and then sees the audit" (other: Char)
    with scenarios {
  set_time_limit(120s)
  check_names_with(other)
}

test "so it is with a space, an accent or a sign that looks like an @" with scenarios {
  set_time_limit(120s)
  check_names_with(
    each(' ', '\t', '\n', '\u{b}', '\u{85}', '\u{a0}', '\u{3000}', '\u{301}', '\u{ff20}')
  )
}
