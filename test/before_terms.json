{"known":{"overstated_kg":100.000,"understated_kg":0.000,"net_kg":100.000},"projected":{"overstated_kg":100.000,"understated_kg":0.000,"net_kg":100.000},"large":{"examined":1,"errors":1,"missing_evidence":0,"known":{"overstated_kg":100.000,"understated_kg":0.000,"net_kg":100.000}},"random":{"examined":0,"errors":0,"missing_evidence":0,"known":{"overstated_kg":0.000,"understated_kg":0.000,"net_kg":0.000}},"extra":{"examined":0,"errors":0,"missing_evidence":0,"known":{"overstated_kg":0.000,"understated_kg":0.000,"net_kg":0.000}},"small_lines_claim_kg":0.000,"lines_claiming_nothing":0,"other_draws":[{"id":"06648c810b281827ef604d13dfed89ad","drawn_at":"2027-01-08T10:34:43.460Z","errors":0}],"issued_at":"2027-01-08T10:34:43.469Z","audit":{"id":"06648c810b4370070cbdaf1f4c7351dc","client":"Acme","period":{"from":"2026-01-01","to":"2026-12-31"},"auditor":"ann","partner":"pat","opened_at":"2027-01-08T10:34:43.462Z","stage":"reported","lines":1,"claimed_kg":2000.000},"sample":{"interval_kg":1000.000,"start_kg":439.741,"drawn_at":"2027-01-08T10:34:43.465Z","picked":1,"unexamined":0}}