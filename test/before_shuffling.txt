/audits/06649081c96a689e515c709ab8c45f4b {"id":"06649081c96a689e515c709ab8c45f4b","client":"Acme","period":{"from":"2026-01-01","to":"2026-12-31"},"auditor":"ann","partner":"pat","opened_at":"2027-01-08T15:21:15.793Z","stage":"reported","lines":4,"claimed_kg":2000.000}
/audits/06649081c96a689e515c709ab8c45f4b/inventory {"items":[{"number":1,"document":"bill","activity":"fuel 0","quantity":500.000,"unit":"unité","period":{"from":"2026-01-01","to":"2026-01-31"},"factor":1.00000000,"claimed_kg":500.000,"offset_kg":0.000},{"number":2,"document":"bill","activity":"fuel 1","quantity":500.000,"unit":"unité","period":{"from":"2026-01-01","to":"2026-01-31"},"factor":1.00000000,"claimed_kg":500.000,"offset_kg":500.000},{"number":3,"document":"bill","activity":"fuel 2","quantity":500.000,"unit":"unité","period":{"from":"2026-01-01","to":"2026-01-31"},"factor":1.00000000,"claimed_kg":500.000,"offset_kg":1000.000},{"number":4,"document":"bill","activity":"fuel 3","quantity":500.000,"unit":"unité","period":{"from":"2026-01-01","to":"2026-01-31"},"factor":1.00000000,"claimed_kg":500.000,"offset_kg":1500.000}],"next":null}
/audits/06649081c96a689e515c709ab8c45f4b/sample {"interval_kg":1000.000,"start_kg":636.005,"drawn_at":"2027-01-08T15:21:15.799Z","picked":2,"unexamined":0}
/audits/06649081c96a689e515c709ab8c45f4b/picks {"items":[{"reason":"random","line":{"number":2,"document":"bill","activity":"fuel 1","quantity":500.000,"unit":"unité","period":{"from":"2026-01-01","to":"2026-01-31"},"factor":1.00000000,"claimed_kg":500.000,"offset_kg":500.000},"finding":{"evidence":{"status":"seen","document":"d","quantity":500.000,"unit":"unité","period":{"from":"2026-01-01","to":"2026-01-31"},"factor":1.00000000},"note":"","faults":["unit"],"supported_kg":500.000,"misstated_kg":0.000,"recorded_at":"2027-01-08T15:21:15.801Z"}},{"reason":"random","line":{"number":4,"document":"bill","activity":"fuel 3","quantity":500.000,"unit":"unité","period":{"from":"2026-01-01","to":"2026-01-31"},"factor":1.00000000,"claimed_kg":500.000,"offset_kg":1500.000},"finding":{"evidence":{"status":"seen","document":"d","quantity":500.000,"unit":"unité","period":{"from":"2026-01-01","to":"2026-01-31"},"factor":1.00000000},"note":"","faults":["unit"],"supported_kg":500.000,"misstated_kg":0.000,"recorded_at":"2027-01-08T15:21:15.802Z"}}],"next":null}
/audits/06649081c96a689e515c709ab8c45f4b/report {"known":{"overstated_kg":0.000,"understated_kg":0.000,"net_kg":0.000},"projected":{"overstated_kg":0.000,"understated_kg":0.000,"net_kg":0.000},"conclusion":null,"large":{"examined":0,"errors":0,"missing_evidence":0,"known":{"overstated_kg":0.000,"understated_kg":0.000,"net_kg":0.000}},"random":{"examined":2,"errors":2,"missing_evidence":0,"known":{"overstated_kg":0.000,"understated_kg":0.000,"net_kg":0.000}},"extra":{"examined":0,"errors":0,"missing_evidence":0,"known":{"overstated_kg":0.000,"understated_kg":0.000,"net_kg":0.000}},"small_lines_claim_kg":2000.000,"lines_claiming_nothing":0,"other_draws":[{"id":"06649081c96e509da062a674aa1a0074","drawn_at":"2027-01-08T15:21:15.800Z","errors":0}],"issued_at":"2027-01-08T15:21:15.803Z","audit":{"id":"06649081c96a689e515c709ab8c45f4b","client":"Acme","period":{"from":"2026-01-01","to":"2026-12-31"},"auditor":"ann","partner":"pat","opened_at":"2027-01-08T15:21:15.793Z","stage":"reported","lines":4,"claimed_kg":2000.000},"sample":{"interval_kg":1000.000,"start_kg":636.005,"drawn_at":"2027-01-08T15:21:15.799Z","picked":2,"unexamined":0}}
/audits/06649081c96e509da062a674aa1a0074 {"id":"06649081c96e509da062a674aa1a0074","client":"Acme","period":{"from":"2026-01-01","to":"2026-12-31"},"auditor":"ann","partner":"pat","opened_at":"2027-01-08T15:21:15.794Z","stage":"testing","lines":4,"claimed_kg":2000.000}
/audits/06649081c96e509da062a674aa1a0074/inventory {"items":[{"number":1,"document":"bill","activity":"fuel 0","quantity":500.000,"unit":"unité","period":{"from":"2026-01-01","to":"2026-01-31"},"factor":1.00000000,"claimed_kg":500.000,"offset_kg":0.000},{"number":2,"document":"bill","activity":"fuel 1","quantity":500.000,"unit":"unité","period":{"from":"2026-01-01","to":"2026-01-31"},"factor":1.00000000,"claimed_kg":500.000,"offset_kg":500.000},{"number":3,"document":"bill","activity":"fuel 2","quantity":500.000,"unit":"unité","period":{"from":"2026-01-01","to":"2026-01-31"},"factor":1.00000000,"claimed_kg":500.000,"offset_kg":1000.000},{"number":4,"document":"bill","activity":"fuel 3","quantity":500.000,"unit":"unité","period":{"from":"2026-01-01","to":"2026-01-31"},"factor":1.00000000,"claimed_kg":500.000,"offset_kg":1500.000}],"next":null}
/audits/06649081c96e509da062a674aa1a0074/sample {"interval_kg":1000.000,"start_kg":720.922,"drawn_at":"2027-01-08T15:21:15.800Z","picked":2,"unexamined":2}
/audits/06649081c96e509da062a674aa1a0074/picks {"items":[{"reason":"random","line":{"number":2,"document":"bill","activity":"fuel 1","quantity":500.000,"unit":"unité","period":{"from":"2026-01-01","to":"2026-01-31"},"factor":1.00000000,"claimed_kg":500.000,"offset_kg":500.000}},{"reason":"random","line":{"number":4,"document":"bill","activity":"fuel 3","quantity":500.000,"unit":"unité","period":{"from":"2026-01-01","to":"2026-01-31"},"factor":1.00000000,"claimed_kg":500.000,"offset_kg":1500.000}}],"next":null}
/audits/06649081c97238a9122652f4df4ecf06/inventory {"items":[{"number":1,"document":"bill","activity":"fuel 0","quantity":500.000,"unit":"unité","period":{"from":"2026-01-01","to":"2026-01-31"},"factor":1.00000000,"claimed_kg":500.000,"offset_kg":0.000},{"number":2,"document":"bill","activity":"fuel 1","quantity":500.000,"unit":"unité","period":{"from":"2026-01-01","to":"2026-01-31"},"factor":1.00000000,"claimed_kg":500.000,"offset_kg":500.000},{"number":3,"document":"bill","activity":"fuel 2","quantity":500.000,"unit":"unité","period":{"from":"2026-01-01","to":"2026-01-31"},"factor":1.00000000,"claimed_kg":500.000,"offset_kg":1000.000},{"number":4,"document":"bill","activity":"fuel 3","quantity":500.000,"unit":"unité","period":{"from":"2026-01-01","to":"2026-01-31"},"factor":1.00000000,"claimed_kg":500.000,"offset_kg":1500.000}],"next":null}
