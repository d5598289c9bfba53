import json
import server/scenarios { Reply, anonymous, as_user }
import ./scenes { is_refused, opening, sign_up, with_server }

fn send_login(path: Str, name: Str) -> Reply {
  anonymous()
    .post(path, json.object().put("name", name).put("password", "a long password").finish())
}

test "a name with an @ can't sign up, and one with a dot can be a partner" with scenarios {
  with_server(() => {
    for name in ["pat@firm.example", "pat@firm", "@pat", "pat@"] {
      refused = send_login("/join", name)
      expect is_refused(refused, 400, "bad_name") and refused.text_at("message").contains("@")
      expect send_login("/login", name).status() == 401
    }

    by_form = anonymous().post("/join", "name=pat%40firm&password=a+long+password", :form)
    expect is_refused(by_form, 400, "bad_name")

    expect send_login("/join", "pat.smith").status() == 200
    expect sign_up("ann").post("/audits", opening("Acme", "pat.smith")).status() == 201
  })
}

// Tries every choice of marks before, inside and after a word. Each name has its own number, since
// a lookup ignores some spaces and invisible characters, and would find an earlier member.
fn check_names_with(other: Char) {
  marks: List<Text> = ["", "@", ".", "{other}"]
  with_server(() => {
    ann = sign_up("the.auditor")
    for n in 0..64 {
      name = "{marks[n / 16]}p{n.zero_pad(2)}{marks[n / 4 % 4]}t{marks[n % 4]}"
      joined = send_login("/join", name)
      opened = ann.post("/audits", opening("Acme", name))
      expect (joined.status(), opened.status()) is (200, 201) | (400, 400)
      if joined.status() == 200 {
        expect as_user("partner").with_login(joined).get("/audits").int_at("items.size") == 1
      }
    }
  })
}

test "whoever can sign up can be named as a partner, and then sees the audit" (other: Char)
    with scenarios {
  set_time_limit(120s)
  check_names_with(other)
}

test "so it is with a space, a joiner, an accent or a sign that looks like an @" with scenarios {
  set_time_limit(120s)
  check_names_with(
    each(
      ' ',
      '\t',
      '\n',
      '\u{b}',
      '\u{85}',
      '\u{a0}',
      '\u{3000}',
      '\u{200c}',
      '\u{301}',
      '\u{ff20}',
    )
  )
}
