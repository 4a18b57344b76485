{"rules":{"samples_between_checks":10,"duplicate_every":10,"check_value":50.000000,"check_tolerance":10.0,"blank_limit":0.500000,"duplicate_tolerance":20.0,"rich_from":100.000000,"faint_up_to":5.000000,"tray_rows":6,"tray_columns":10},"queue":{"samples":[]},"last_batch":2,"runs":[{"number":1,"started":"2027-01-09T12:19:27.872418Z","rules":{"samples_between_checks":10,"duplicate_every":10,"check_value":50.000000,"check_tolerance":10.0,"blank_limit":0.500000,"duplicate_tolerance":20.0,"rich_from":100.000000,"faint_up_to":5.000000,"tray_rows":6,"tray_columns":10},"cups":["check","blank",{"sample":{"batch":1,"customer":"Ash Farm","name":"N1","level":"ordinary","is_rush":false,"seemed_rich":false,"seemed_faint":false}},{"duplicate":{"batch":1,"customer":"Ash Farm","name":"N1","level":"ordinary","is_rush":false,"seemed_rich":false,"seemed_faint":false}},{"sample":{"batch":1,"customer":"Ash Farm","name":"N2","level":"ordinary","is_rush":false,"seemed_rich":false,"seemed_faint":false}},{"sample":{"batch":1,"customer":"Ash Farm","name":"N3","level":"ordinary","is_rush":false,"seemed_rich":false,"seemed_faint":false}},"check"],"status":{"measured":[50.000000,0.000000,-400.000000,-400.000000,20000.000000,9.000000,50.000000]}},{"number":2,"started":"2027-01-09T12:19:28.697278Z","rules":{"samples_between_checks":10,"duplicate_every":10,"check_value":50.000000,"check_tolerance":10.0,"blank_limit":0.500000,"duplicate_tolerance":20.0,"rich_from":100.000000,"faint_up_to":5.000000,"tray_rows":6,"tray_columns":10},"cups":["check","blank",{"sample":{"batch":2,"customer":"Birch","name":"N1","level":"ordinary","is_rush":false,"seemed_rich":false,"seemed_faint":false}},{"duplicate":{"batch":2,"customer":"Birch","name":"N1","level":"ordinary","is_rush":false,"seemed_rich":false,"seemed_faint":false}},{"sample":{"batch":2,"customer":"Birch","name":"N2","level":"ordinary","is_rush":false,"seemed_rich":false,"seemed_faint":false}},{"sample":{"batch":2,"customer":"Birch","name":"N3","level":"ordinary","is_rush":false,"seemed_rich":false,"seemed_faint":false}},"check"],"status":"waiting"}]}