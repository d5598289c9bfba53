import tasks
import server/scenarios { TestClient, kill, start }
import ./fixtures { entry }
import ./inventory { Entry }
import ./scenes {
  interval, is_refused, load, open_audit, open_drawn, open_loaded, picked, sign_up, usual_lines,
  usual_terms, usual_terms_with, with_server,
}

test "the picks follow from the recorded start, and outlast a crash" with scenarios {
  with_server(() => {
    (ann, pat) = (sign_up("ann"), sign_up("pat"))
    audit = open_loaded(ann, [entry(100)] + List.filled(20, entry(10)))
    expect pat.get("{audit}/sample").status() == 404
    drawn = scenes.draw(ann, audit, 100)
    expect drawn.status() == 201 and drawn.int_at("picked") == 3

    kill()
    start([])
    expect pat.get("{audit}/sample").body == drawn.body
    start_grams = json.decode<SampleView>(drawn.body).start_kg.units
    offsets = scenes.offsets_in_grams(pat, audit)
    hit = List.filled_by(20, index => index + 2).filter(number => {
      [0, 100_000, 200_000].any(step => 0 <= start_grams + step - offsets[number - 1] < 10_000)
    })

    expect picked(pat, audit, "large") == [1]
    expect picked(pat, audit, "random") == hit
  })
}

test "starts are spread over the whole interval" with scenarios {
  with_server(() => {
    (ann, _) = (sign_up("ann"), sign_up("pat"))
    var hit = Set<Int>(), thirds = Set<Int>()
    for _ in 0..60 {
      audit = open_loaded(ann, List.filled(3, entry(10)))
      thirds.add(json.decode<SampleView>(scenes.draw(ann, audit, 30).body).start_kg.units / 10_000)
      hit.extend(picked(ann, audit, "random"))
    }

    expect hit == Set.of([1, 2, 3]) and thirds == Set.of([0, 1, 2])
  })
}

fn four_lines() -> List<Entry> { List.filled_by(4, index => entry(500, "fuel {index}")) }

test "from the draw on, a line keeps its number and shows where it lay" with scenarios {
  with_server(() => {
    (ann, pat) = (sign_up("ann"), sign_up("pat"))
    audit = open_loaded(ann, four_lines())
    drawn = scenes.draw(ann, audit, 1_000)
    (listed, picks) = (pat.get("{audit}/inventory"), pat.get("{audit}/picks"))
    for i in 0..4 {
      expect listed.int_at("items.{i}.number") == i + 1
      expect listed.text_at("items.{i}.activity") == "fuel {i}"
    }

    offsets = scenes.offsets_in_grams(pat, audit)
    expect offsets.sorted() == [0, 500_000, 1_000_000, 1_500_000]
    first = json.decode<SampleView>(drawn.body).start_kg.units / 500_000 * 500_000
    hit = [1, 2, 3, 4].filter(number => offsets[number - 1] % 1_000_000 == first)
    expect picked(pat, audit, "random") == hit and picks.int_at("items.size") == 2
    for i, number in hit {
      expect picks.json_at("items.{i}.line") == listed.json_at("items.{number - 1}")
    }

    kill()
    start([])
    for (name, reply) in [("sample", drawn), ("inventory", listed), ("picks", picks)] {
      expect pat.get("{audit}/{name}").body == reply.body
    }
  })
}

// Each count is about 100, with a standard deviation of 9.
test "any two of four equal lines are as likely to be picked together" with scenarios {
  set_time_limit(120s)
  with_server(() => {
    (ann, _) = (sign_up("ann"), sign_up("pat"))
    var times = Map<List<Int>, Int>()
    for _ in 0..600 {
      audit = open_drawn(ann, four_lines(), interval(1_000))
      times.increment(picked(ann, audit, "random"))
    }

    expect times.keys().sorted() == [[1, 2], [1, 3], [1, 4], [2, 3], [2, 4], [3, 4]]
    expect times.all((_, count) => 60 <= count <= 140)
  })
}

type LineKg = Int where 2 <= it <= 8
type Pattern = List<LineKg> where 1 <= it.size <= 12

// Draws at 10 kg, and returns whether each line was picked.
fn draw_from(auditor: TestClient, sizes: [Int]) -> List<Bool> {
  audit = open_drawn(auditor, sizes.map(kg => entry(kg)), interval(10))
  numbers = Set.of(picked(auditor, audit, "random"))
  List.filled_by(sizes.size, index => numbers.has(index + 1))
}

// A line of n kg has n chances in 10, so two lines should come together by the product of theirs.
// Each count has a standard deviation of about 10.
test "however an inventory repeats, no line's pick goes with another's, or with an earlier draw" (
  pattern: Pattern,
) with scenarios {
  set_time_limit(120s)
  with_server(() => {
    (ann, _) = (sign_up("ann"), sign_up("pat"))
    sizes = List.filled_by(1_000, index => Int(pattern[index % pattern.size]))
    (first, second) = (draw_from(ann, sizes), draw_from(ann, sizes))
    for gap in 0..=36 {
      // A line is compared with itself in the other draw.
      others = if gap == 0 { second } else { first }
      var together = 0, hundredths = 0
      for index in gap..sizes.size {
        if first[index] and others[index - gap] { together += 1 }
        hundredths += sizes[index] * sizes[index - gap]
      }

      expect (together - hundredths / 100).abs() <= 70
    }
  })
}

// Each count is about 400, with a standard deviation of 20.
test "every gram of the interval is as likely a start as any other" {
  var times = List.filled(1_250, 0)
  for _ in 0..500_000 { times[random_start(1.25).units] += 1 }
  expect times.all(count => 290 <= count <= 510)

  // Larger groups show a lean of even 2%.
  for fifth in times.chunks(250) { expect 98_500 <= fifth.sum() <= 101_500 }
}

test "starts are even over the largest interval, in their first digit and their last" {
  var firsts = [0; 10], lasts = [0; 10]
  for _ in 0..100_000 {
    grams = random_start(1_000_000_000_000).units
    firsts[grams / 100_000_000_000_000] += 1
    lasts[grams % 10] += 1
  }

  for times in [firsts, lasts] { expect times.all(count => 9_500 <= count <= 10_500) }
}

test "the auditor can't choose the start, draw again or hide a draw" with scenarios {
  with_server(() => {
    (ann, pat) = (sign_up("ann"), sign_up("pat"))
    audit = open_audit(ann)
    expect is_refused(scenes.draw(ann, audit, 1), 409, "interval_too_large")
    _ = load(ann, audit, [entry(10), entry(10)])
    expect is_refused(scenes.draw(ann, audit, 21), 409, "interval_too_large")
    expect scenes.draw(ann, audit, 0).status() == 400
    expect ann.post("{audit}/sample", `{"interval_kg":20,"start_kg":3}`).status() == 400
    expect is_refused(scenes.draw(pat, audit, 20), 403, "not_auditor")

    expect scenes.draw(ann, audit, 20).status() == 201
    expect ann.get(audit).text_at("stage") == "testing"
    for refused in [scenes.draw(ann, audit, 20), load(ann, audit, []), ann.delete(audit)] {
      expect is_refused(refused, 409, "already_drawn")
    }
  })
}

test "when two draws race with a new inventory, one sample is drawn from the one that stays"
    with scenarios {
  with_server(() => {
    (ann, _) = (sign_up("ann"), sign_up("pat"))
    audit = open_loaded(ann, [entry(10)])
    statuses = simulate(only: [], () => tasks.map_index(3, i => {
      if i == 0 {
        load(ann, audit, [entry(0), entry(10)]).status()
      } else {
        scenes.draw(ann, audit, 10).status()
      }
    }))

    expect statuses[1..].sorted() == [201, 409]
    expect picked(ann, audit, "large") == [if statuses[0] == 200 { 2 } else { 1 }]
  })
}

const term_names: List<Text> = ["materiality_kg", "confidence", "expected_kg", "trivial_kg"]

test "a draw by terms works out its interval, shows the terms and keeps them" with scenarios {
  with_server(() => {
    (ann, pat) = (sign_up("ann"), sign_up("pat"))
    audit = open_loaded(ann, usual_lines())
    drawn = ann.post("{audit}/sample", usual_terms)
    expect drawn.int_at("picked") == 11 and drawn.json_at("interval_kg") == "1000.000"
    expect term_names.map(name => drawn.json_at(name)) == ["4600.000", "95", "1000.000", "0.000"]

    again = ann.post("{audit}/sample", usual_terms_with(`"trivial_kg":1`))
    expect is_refused(again, 409, "already_drawn")
    kill()
    start([])
    expect pat.get("{audit}/sample").body == drawn.body
  })
}

test "a draw by interval shows no terms" with scenarios {
  with_server(() => {
    (_, pat, audit) = scenes.drawn_audit([entry(100)])
    for name in term_names { expect not pat.get("{audit}/sample").contains(name) }
  })
}

test "an interval from terms is lowered to the inventory's claim, unless that's nothing"
    with scenarios {
  with_server(() => {
    (ann, _) = (sign_up("ann"), sign_up("pat"))
    audit = open_audit(ann)
    if each(false, true) { _ = load(ann, audit, [entry(0)]) }
    expect is_refused(try_terms(ann, audit, usual_terms), 409, "interval_too_large")
    expect is_refused(ann.post("{audit}/sample", usual_terms), 409, "interval_too_large")

    _ = load(ann, audit, [entry(3), entry(4)])
    drawn = ann.post("{audit}/sample", usual_terms)
    expect drawn.json_at("interval_kg") == "7.000" and drawn.int_at("picked") == 1
  })
}

fn bad_terms() -> List<Text> {
  [
    `{}`,
    `{"materiality_kg":4600}`,
    `{"confidence":95}`,
    usual_terms.replace("95", "80"),
    usual_terms.replace("95", "92"),
    usual_terms.replace("4600", "0"),
    usual_terms.replace("4600", "4600.0001"),
    usual_terms.replace("4600", "1000000000000.001"),
    usual_terms.replace("1000", "2875"),
    usual_terms.replace("1000", "-0.001"),
    usual_terms.replace("1000", "null"),
    usual_terms_with(`"trivial_kg":460.001`),
    usual_terms_with(`"trivial_kg":-0.001`),
    usual_terms_with(`"interval_kg":1000`),
    `{"interval_kg":1000,"materiality_kg":4600}`,
    `{"interval_kg":1000,"confidence":95}`,
    `{"interval_kg":1000,"expected_kg":0}`,
    `{"interval_kg":1000,"trivial_kg":0}`,
  ]
}

test "a draw and a plan both refuse bad terms, and nothing is drawn" with scenarios {
  with_server(() => {
    (ann, _) = (sign_up("ann"), sign_up("pat"))
    audit = open_loaded(ann, usual_lines())
    for terms in bad_terms() {
      expect ann.post("{audit}/sample", terms).status() == 400
      expect try_terms(ann, audit, terms).status() == 400
    }

    expect try_terms(ann, audit, `{"interval_kg":1000}`).status() == 400
    expect ann.get(audit).text_at("stage") == "planning"

    drawn = ann.post("{audit}/sample", usual_terms_with(`"trivial_kg":460`))
    expect drawn.status() == 201 and drawn.json_at("trivial_kg") == "460.000"
  })
}

// Asks for the plan, with a draw's JSON rewritten as a query.
fn try_terms(client: TestClient, audit: Str, terms: Str) -> scenarios.Reply {
  query = terms[1..terms.size - 1].replace(`"`, "").replace(":", "=").replace(",", "&")
  client.get("{audit}/plan?{query.replace("null", "")}")
}

const usual_plan = `{"interval_kg":1000.000,"large":1,"random":10}`

test "the auditor and the partner can try terms, which draws nothing" with scenarios {
  with_server(() => {
    (ann, pat) = (sign_up("ann"), sign_up("pat"))
    audit = open_loaded(ann, usual_lines())
    expect try_terms(sign_up("eve"), audit, usual_terms).status() == 404
    for (terms, plan) in [
      (usual_terms, usual_plan),
      (`{"materiality_kg":3000,"confidence":90}`, `{"interval_kg":1298.701,"large":1,"random":8}`),
      (`{"materiality_kg":1500,"confidence":95}`, `{"interval_kg":500.000,"large":21,"random":0}`),
      (
        `{"materiality_kg":100000,"confidence":99}`,
        `{"interval_kg":12000.000,"large":0,"random":1}`,
      ),
    ] {
      for client in [ann, pat] { expect try_terms(client, audit, terms).body == plan }
    }

    expect ann.get(audit).text_at("stage") == "planning"
  })
}

test "terms can be tried after the draw and the report, and change neither" with scenarios {
  with_server(() => {
    (ann, pat) = (sign_up("ann"), sign_up("pat"))
    audit = open_loaded(ann, usual_lines())
    drawn = ann.post("{audit}/sample", `{"materiality_kg":1500,"confidence":95}`)
    expect try_terms(pat, audit, usual_terms).body == usual_plan
    expect pat.get("{audit}/sample").body == drawn.body

    for number in 1..=21 { _ = scenes.record(ann, audit, number, :missing) }
    issued = ann.post("{audit}/report", "")
    expect issued.status() == 201 and try_terms(ann, audit, usual_terms).body == usual_plan
    expect pat.get("{audit}/report").body == issued.body
  })
}
