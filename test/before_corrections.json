{"known":{"overstated_kg":0.000,"understated_kg":0.000,"net_kg":0.000},"projected":{"overstated_kg":0.000,"understated_kg":0.000,"net_kg":0.000},"conclusion":null,"large":{"examined":0,"errors":0,"missing_evidence":0,"known":{"overstated_kg":0.000,"understated_kg":0.000,"net_kg":0.000}},"random":{"examined":1,"errors":0,"missing_evidence":0,"known":{"overstated_kg":0.000,"understated_kg":0.000,"net_kg":0.000}},"extra":{"examined":0,"errors":0,"missing_evidence":0,"known":{"overstated_kg":0.000,"understated_kg":0.000,"net_kg":0.000}},"small_lines_claim_kg":1000.000,"lines_claiming_nothing":0,"other_draws":[{"id":"06648e0a52ad203e5b7eb1039a2e92f4","drawn_at":"2027-01-08T12:24:41.590Z","errors":0}],"issued_at":"2027-01-08T12:24:41.595Z","audit":{"id":"06648e0a52b8d8a3616bc83adb2acd24","client":"Acme Ldt","period":{"from":"2026-01-01","to":"2026-12-31"},"auditor":"ann","partner":"pat","opened_at":"2027-01-08T12:24:41.591Z","stage":"reported","lines":2,"claimed_kg":1000.000},"sample":{"interval_kg":1000.000,"start_kg":400.839,"drawn_at":"2027-01-08T12:24:41.592Z","picked":1,"unexamined":0}}