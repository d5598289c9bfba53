{"known":{"overstated_kg":500.000,"understated_kg":0.000,"net_kg":500.000},"projected":{"overstated_kg":1000.000,"understated_kg":0.000,"net_kg":1000.000},"large":{"examined":0,"errors":0,"missing_evidence":0,"known":{"overstated_kg":0.000,"understated_kg":0.000,"net_kg":0.000}},"random":{"examined":1,"errors":1,"missing_evidence":1,"known":{"overstated_kg":500.000,"understated_kg":0.000,"net_kg":500.000}},"extra":{"examined":0,"errors":0,"missing_evidence":0,"known":{"overstated_kg":0.000,"understated_kg":0.000,"net_kg":0.000}},"small_lines_claim_kg":1000.000,"lines_claiming_nothing":0,"issued_at":"2027-01-08T07:07:54.711Z","audit":{"id":"0664899d6cb0383ab7ea3c62467ff5d3","client":"Acme","period":{"from":"2026-01-01","to":"2026-12-31"},"auditor":"ann","partner":"pat","opened_at":"2027-01-08T07:07:54.707Z","stage":"reported","lines":2,"claimed_kg":1000.000},"sample":{"interval_kg":1000.000,"start_kg":219.619,"drawn_at":"2027-01-08T07:07:54.709Z","picked":1,"unexamined":0}}