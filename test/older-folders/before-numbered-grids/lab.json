{"rules":{"samples_between_checks":10,"duplicate_every":10,"check_value":50.000000,"check_tolerance":10.0,"blank_limit":0.500000,"duplicate_tolerance":20.0,"rich_from":100.000000,"faint_up_to":5.000000,"tray_rows":6,"tray_columns":10},"queue":{"samples":[]},"last_batch":1,"runs":[{"number":1,"started":"2027-01-09T13:36:00.260446Z","rules":{"samples_between_checks":10,"duplicate_every":10,"check_value":50.000000,"check_tolerance":10.0,"blank_limit":0.500000,"duplicate_tolerance":20.0,"rich_from":100.000000,"faint_up_to":5.000000,"tray_rows":6,"tray_columns":10},"cups":["check","blank",{"sample":{"batch":1,"customer":"Ash Farm","name":"N1","level":"ordinary","is_rush":false}},{"duplicate":{"batch":1,"customer":"Ash Farm","name":"N1","level":"ordinary","is_rush":false}},{"sample":{"batch":1,"customer":"Ash Farm","name":"+N","level":"ordinary","is_rush":false}},{"sample":{"batch":1,"customer":"Ash Farm","name":"pré","level":"ordinary","is_rush":false}},"check"],"status":{"measured":[50.000000,-0.100000,20.000000,21.000000,340.000000,1.900000,52.000000]}},{"number":2,"started":"2027-01-09T13:36:00.773062Z","rules":{"samples_between_checks":10,"duplicate_every":10,"check_value":50.000000,"check_tolerance":10.0,"blank_limit":0.500000,"duplicate_tolerance":20.0,"rich_from":100.000000,"faint_up_to":5.000000,"tray_rows":6,"tray_columns":10},"cups":["check","blank",{"sample":{"batch":1,"customer":"Ash Farm","name":"pré","level":"faint","is_rush":false,"failed_in":1}},{"duplicate":{"batch":1,"customer":"Ash Farm","name":"pré","level":"faint","is_rush":false,"failed_in":1}},"check"],"status":"withdrawn"},{"number":3,"started":"2027-01-09T13:36:01.284008Z","rules":{"samples_between_checks":10,"duplicate_every":10,"check_value":50.000000,"check_tolerance":10.0,"blank_limit":0.500000,"duplicate_tolerance":20.0,"rich_from":100.000000,"faint_up_to":5.000000,"tray_rows":6,"tray_columns":10},"cups":["check","blank",{"sample":{"batch":1,"customer":"Ash Farm","name":"pré","level":"faint","is_rush":false,"failed_in":1}},{"duplicate":{"batch":1,"customer":"Ash Farm","name":"pré","level":"faint","is_rush":false,"failed_in":1}},"check"],"status":"waiting"}]}