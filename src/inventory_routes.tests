import server/scenarios
import ./fixtures { entry }
import ./scenes { is_refused, load, open_audit, sign_up, with_server }

test "the auditor loads and replaces an inventory, which the partner can page through"
    with scenarios {
  with_server(() => {
    (ann, pat) = (sign_up("ann"), sign_up("pat"))
    audit = open_audit(ann)
    expect ann.get("{audit}/inventory").int_at("items.size") == 0
    expect load(ann, audit, [entry(7)]).status() == 200
    expect load(ann, audit, [entry(1), entry(2), entry(3)]).body == `{"lines":3,"claimed_kg":6.000}`
    expect is_refused(load(pat, audit, []), 403, "not_auditor")

    expect pat.get(audit).json_at("claimed_kg") == "6.000"
    expect pat.get("{audit}/inventory?limit=2").text_at("next") == "3"
    last = pat.get("{audit}/inventory?from=3")
    expect last.int_at("items.0.number") == 3 and last.json_at("items.0.offset_kg") == "3.000"
    expect last.json_at("next") == "null"
    expect pat.get("{audit}/inventory?from=9").int_at("items.size") == 0
  })
}

test "one bad line refuses the whole inventory, and is named" with scenarios {
  with_server(() => {
    (ann, _) = (sign_up("ann"), sign_up("pat"))
    audit = open_audit(ann)
    good = json.encode(NewInventory { lines: [entry(1), entry(77)] })
    for quantity in ["-77", "77.0001", "1e30"] {
      refused = ann.put("{audit}/inventory", good.replace("77.000", quantity))
      expect refused.status() == 400 and refused.text_at("field") == "lines[1].quantity"
    }

    too_large = load(ann, audit, [entry(1), entry(1_000_000_000_000)])
    expect is_refused(too_large, 400, "too_large") and too_large.contains("Line 2")
    expect ann.get(audit).int_at("lines") == 0
  })
}

test "an inventory can come as CSV" with scenarios {
  with_server(() => {
    (ann, pat) = (sign_up("ann"), sign_up("pat"))
    path = "{open_audit(ann)}/inventory.csv"
    file = "document,activity,quantity,unit,from,to,factor\nbill,gas,1000,kWh,2026-01-01,2026-01-31,0.18293"
    expect ann.put(path, file, :text).body == `{"lines":1,"claimed_kg":182.930}`
    expect is_refused(pat.put(path, file, :text), 403, "not_auditor")

    refused = ann.put(path, file.replace("1000", "lots"), :text)
    expect refused.status() == 400 and refused.contains("quantity") and refused.contains("line 2")
  })
}

test "a file with no header is refused, and the inventory stays" with scenarios {
  with_server(() => {
    (ann, _) = (sign_up("ann"), sign_up("pat"))
    audit = scenes.open_loaded(ann, [entry(7)])
    for file in ["", "inventory.csv", "bill,gas,1000,kWh,2026-01-01,2026-01-31,0.18293"] {
      expect ann.put("{audit}/inventory.csv", file, :text).status() == 400
      expect ann.get(audit).int_at("lines") == 1
    }
  })
}
