// Compares the other draws in each report with a plain model, which is written from NOTES.md. Each
// choice has only a few values, so that audits often share one.
import json
import server/scenarios { TestClient, move_clock, power_loss, start }
import ./evidence { Seen }
import ./fixtures { entry, seen }
import ./inventory { Entry }
import ./period { Period }
import ./scenes { ListedDraw, other_draws_in, record, sign_up, with_server }

// Audits are only listed for each other if they have the same people, so most have these.
table People    | auditor: Str | partner: Str {
  usual         | "ann"        | "pat"
  usual_too     | "ann"        | "pat"
  usual_again   | "ann"        | "pat"
  other_partner | "ann"        | "sam"
  other_auditor | "sam"        | "pat"
  swapped       | "pat"        | "ann"
}

table Client | spelling: Str        | company: Int {
  plain      | "Café"               | 1
  shouted    | " CAFE\u{301}\u{a0}" | 1
  longer     | "Café Ltd"           | 2
  unaccented | "Cafe"               | 3
}

type Day = Int where 1 <= it <= 3

// What an audit is opened and loaded with.
data Setup { people: People, client: Client, days: (Day, Day), has_gram_more: Bool }

fn Setup.covers(self, day: Int) -> Bool { min(@days.0, @days.1) <= day <= max(@days.0, @days.1) }

// An interval of 100 kg picks the first line and one other, and an error adds the rest.
fn Setup.lines(self) -> List<Entry> {
  [Entry { ..entry(0), quantity: if @has_gram_more { 100.001 } else { 100 } }]
    + [entry(50), entry(50)]
}

type Shown = agrees | missing | wrong_unit

// One audit on the server, with all that the model knows about it.
type Attempt {
  setup: Setup,
  auditor: TestClient,
  partner: TestClient,
  id: Text,
  drawn_at: Moment? = none,
  // The company that each of its names stands for, from the draw on.
  companies: List<Int> = [],
  // Whether each examined line's latest finding is an error, by its number.
  is_error: Map<Int, Bool> = Map(),
  report: Text? = none,
}

fn Attempt.is_like(self, other: Attempt) -> Bool {
  (ours, theirs) = (@setup, other.setup)
  (ours.people.auditor, ours.people.partner) == (theirs.people.auditor, theirs.people.partner)
    and [1, 2, 3].any(day => ours.covers(day) and theirs.covers(day))
    and (@companies.any(company => other.companies.has(company))
      or ours.has_gram_more == theirs.has_gram_more)
}

fn Attempt.new(setup: Setup, members: Map<Text, TestClient>) -> Attempt {
  (auditor, partner) = (members[setup.people.auditor], members[setup.people.partner])
  (first, last) = (min(setup.days.0, setup.days.1), max(setup.days.0, setup.days.1))
  period = fixtures.period("2026-03-0{first}", "2026-03-0{last}")
  lines = setup.lines().map(line => Entry { ..line, period })
  details = scenes.opening(setup.client.spelling, setup.people.partner, period)
  path = scenes.open_loaded(auditor, lines, details)
  Attempt { setup, auditor, partner, id: path.trim_prefix("/audits/") }
}

fn Attempt.path(self) -> Text { "/audits/{@id}" }

fn Attempt.draw(edit self) {
  if @drawn_at is not none { return }
  @drawn_at = json.decode<Moment>(scenes.draw(@auditor, @path(), 100).json_at("drawn_at"))
  @companies.push(@setup.client.company)
}

fn Attempt.correct(edit self, client: Client) {
  expect scenes.correct(@auditor, @path(), client.spelling).status() == 200
  @setup.client = client
  if @drawn_at is not none { @companies.push(client.company) }
}

// The server refuses a finding on a line that isn't picked, or after the report.
fn Attempt.examine(edit self, number: Int, shown: Shown) {
  period = json.decode<Period>(@auditor.get(@path()).json_at("period"))
  right = Seen { ..seen(0), quantity: @setup.lines()[number - 1].quantity, period }
  recorded = record(@auditor, @path(), number, match shown {
    :agrees => :seen(right)
    :missing => :missing
    :wrong_unit => :seen(Seen { ..right, unit: "gallon" })
  })

  if recorded.status() == 201 { @is_error[number] = shown is not :agrees }
}

fn expected_for(attempts: [Attempt], reported: Attempt) -> List<ListedDraw> {
  attempts
    .filter(other => other.id != reported.id and other.is_like(reported))
    .filter_map(other => ListedDraw {
      id: other.id,
      drawn_at: try other.drawn_at,
      errors: other.is_error.count((_, is_error) => is_error),
    })
    .sorted_by(item => item.id[..])
    .sorted_by(item => item.drawn_at)
}

fn issue(edit attempts: List<Attempt>, index: Size) {
  if attempts[index].report is not none { return }
  for number in 1..=3 {
    if not attempts[index].is_error.has(number) { attempts[index].examine(number, :agrees) }
  }

  attempt = attempts[index]
  issued = attempt.auditor.post("{attempt.path()}/report", "")
  expect issued.text_at("audit.client") == attempt.setup.client.spelling
  expect other_draws_in(issued) == expected_for(attempts, attempt)
  for item in other_draws_in(issued) {
    for reader in [attempt.auditor, attempt.partner] {
      expect reader.get("/audits/{item.id}").status() == 200
    }
  }

  attempts[index].report = issued.body
}

type Which = Int where 0 <= it < 6
type Number = Int where 1 <= it <= 3

// The store's clock stands still through a short step back, so that draws tie, and follows a longer
// one.
type Step = draw | examine(Number, Shown) | correct(Client) | issue | stop_clock | turn_clock_back
type Steps = List<(Which, Step)> where it.size <= 20

test "each report lists the draws that a plain model does, and then never changes" (
  audits: [Setup; 6],
  steps: Steps,
) with scenarios {
  set_time_limit(120s)
  with_server(() => {
    var members = Map<Text, TestClient>(), attempts = List<Attempt>()
    for name in ["ann", "pat", "sam"] { members[name] = sign_up(name) }
    for setup in audits { attempts.push(Attempt(setup, members)) }

    // Each step but a correction begins by drawing its audit, and all are reported in the end.
    for (index, step) in steps + List.filled_by(6, i => (Which(5 - i), Step.issue)) {
      if step is not :correct(_) { attempts[index].draw() }
      match step {
        :draw => {}
        :examine(number, shown) => attempts[index].examine(number, shown)
        :correct(client) => attempts[index].correct(client)
        :issue => issue(edit attempts, index)
        :stop_clock => move_clock(-30s)
        :turn_clock_back => move_clock(-2m)
      }
    }

    power_loss()
    start([])
    for attempt in attempts {
      expect attempt.partner.get("{attempt.path()}/report").body == attempt.report
      expect attempt.partner.get(attempt.path()).text_at("client") == attempt.setup.client.spelling
    }
  })
}
