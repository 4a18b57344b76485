{"rules":{"samples_between_checks":10,"duplicate_every":10,"check_value":50.000000,"check_tolerance":10.0,"blank_limit":0.500000,"duplicate_tolerance":20.0,"rich_from":100.000000,"faint_up_to":5.000000,"tray_rows":6,"tray_columns":10,"folder_code":"","carry_over":0.100,"accepts_below_zero":false},"queue":{"samples":[]},"last_batch":2,"runs":[{"stet_version":2,"number":1,"started":"2027-01-09T12:39:30.881458Z","rules":{"samples_between_checks":10,"duplicate_every":10,"check_value":50.000000,"check_tolerance":10.0,"blank_limit":0.500000,"duplicate_tolerance":20.0,"rich_from":100.000000,"faint_up_to":5.000000,"tray_rows":6,"tray_columns":10,"folder_code":"","carry_over":0.100,"accepts_below_zero":false},"cups":["check","blank",{"sample":{"batch":1,"customer":"Ash Farm","name":"N1","level":"ordinary","is_rush":false,"seemed_rich":false,"seemed_faint":false}},{"duplicate":{"batch":1,"customer":"Ash Farm","name":"N1","level":"ordinary","is_rush":false,"seemed_rich":false,"seemed_faint":false}},{"sample":{"batch":1,"customer":"Ash Farm","name":"N2","level":"ordinary","is_rush":false,"seemed_rich":false,"seemed_faint":false}},{"sample":{"batch":1,"customer":"Ash Farm","name":"N3","level":"ordinary","is_rush":false,"seemed_rich":false,"seemed_faint":false}},"check"],"status":{"measured":[{"exactly":50.000000},{"exactly":0.000000},{"exactly":21.000000},{"exactly":21.000000},{"exactly":20000.000000},{"exactly":200.000000},{"exactly":50.000000}]}},{"stet_version":2,"number":2,"started":"2027-01-09T12:39:33.822212Z","rules":{"samples_between_checks":10,"duplicate_every":10,"check_value":50.000000,"check_tolerance":10.0,"blank_limit":0.500000,"duplicate_tolerance":20.0,"rich_from":100.000000,"faint_up_to":5.000000,"tray_rows":6,"tray_columns":10,"folder_code":"","carry_over":0.100,"accepts_below_zero":false},"cups":["check","blank",{"sample":{"batch":2,"customer":"Ash Farm","name":"N1","level":"ordinary","is_rush":false,"seemed_rich":false,"seemed_faint":false}},{"duplicate":{"batch":2,"customer":"Ash Farm","name":"N1","level":"ordinary","is_rush":false,"seemed_rich":false,"seemed_faint":false}},{"sample":{"batch":2,"customer":"Ash Farm","name":"N2","level":"ordinary","is_rush":false,"seemed_rich":false,"seemed_faint":false}},{"sample":{"batch":2,"customer":"Ash Farm","name":"N3","level":"ordinary","is_rush":false,"seemed_rich":false,"seemed_faint":false}},"check"],"status":"waiting"}]}