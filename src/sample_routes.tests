import tasks
import server/scenarios { kill, start }
import ./fixtures { entry }
import ./scenes { is_refused, load, open_audit, picked, sign_up, with_server }

test "the picks follow from the recorded start, and outlast a crash" with scenarios {
  with_server(() => {
    (ann, pat) = (sign_up("ann"), sign_up("pat"))
    audit = open_audit(ann)
    _ = load(ann, audit, [entry(100)] + List.filled(20, entry(10)))
    expect pat.get("{audit}/sample").status() == 404
    drawn = scenes.draw(ann, audit, 100)
    expect drawn.status() == 201 and drawn.int_at("picked") == 3

    kill()
    start([])
    expect pat.get("{audit}/sample").body == drawn.body
    tens = json.decode<SampleView>(drawn.body).start_kg.units / 10_000
    expect picked(pat, audit, "large") == [1]
    expect picked(pat, audit, "random") == [2 + tens, 12 + tens]
  })
}

test "starts are spread over the whole interval" with scenarios {
  with_server(() => {
    (ann, _) = (sign_up("ann"), sign_up("pat"))
    var hit = Set<Int>()
    for _ in 0..60 {
      audit = open_audit(ann)
      _ = load(ann, audit, List.filled(3, entry(10)))
      _ = scenes.draw(ann, audit, 30)
      hit.extend(picked(ann, audit, "random"))
    }

    expect hit == Set.of([1, 2, 3])
  })
}

// Each count is about 400, with a standard deviation of 20.
test "every gram of the interval is as likely a start as any other" {
  var times = List.filled(1_250, 0)
  for _ in 0..500_000 { times[random_plan(1.25).start.units] += 1 }
  expect times.all(count => 290 <= count <= 510)

  // Larger groups show a lean of even 2%.
  for fifth in times.chunks(250) { expect 98_500 <= fifth.sum() <= 101_500 }
}

test "starts are even over the largest interval, in their first digit and their last" {
  var firsts = [0; 10], lasts = [0; 10]
  for _ in 0..100_000 {
    grams = random_plan(1_000_000_000_000).start.units
    firsts[grams / 100_000_000_000_000] += 1
    lasts[grams % 10] += 1
  }

  for times in [firsts, lasts] { expect times.all(count => 9_500 <= count <= 10_500) }
}

test "the auditor can't choose the start, draw again or hide a draw" with scenarios {
  with_server(() => {
    (ann, pat) = (sign_up("ann"), sign_up("pat"))
    audit = open_audit(ann)
    expect is_refused(scenes.draw(ann, audit, 1), 409, "interval_too_large")
    _ = load(ann, audit, [entry(10), entry(10)])
    expect is_refused(scenes.draw(ann, audit, 21), 409, "interval_too_large")
    expect scenes.draw(ann, audit, 0).status() == 400
    expect ann.post("{audit}/sample", `{"interval_kg":20,"start_kg":3}`).status() == 400
    expect is_refused(scenes.draw(pat, audit, 20), 403, "not_auditor")

    expect scenes.draw(ann, audit, 20).status() == 201
    expect ann.get(audit).text_at("stage") == "testing"
    for refused in [scenes.draw(ann, audit, 20), load(ann, audit, []), ann.delete(audit)] {
      expect is_refused(refused, 409, "already_drawn")
    }
  })
}

test "when two draws race with a new inventory, one sample is drawn from the one that stays"
    with scenarios {
  with_server(() => {
    (ann, _) = (sign_up("ann"), sign_up("pat"))
    audit = open_audit(ann)
    _ = load(ann, audit, [entry(10)])
    statuses = simulate(only: [], () => tasks.map_index(3, i => {
      if i == 0 {
        load(ann, audit, [entry(0), entry(10)]).status()
      } else {
        scenes.draw(ann, audit, 10).status()
      }
    }))

    expect statuses[1..].sorted() == [201, 409]
    expect picked(ann, audit, "large") == [if statuses[0] == 200 { 2 } else { 1 }]
  })
}
