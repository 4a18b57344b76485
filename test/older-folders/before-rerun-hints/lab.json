{"rules":{"samples_between_checks":10,"duplicate_every":10,"check_value":50.000000,"check_tolerance":10.0,"blank_limit":0.500000,"duplicate_tolerance":20.0,"rich_from":100.000000,"faint_up_to":5.000000,"tray_rows":6,"tray_columns":10},"queue":{"samples":[{"batch":1,"customer":"Ash","name":"heap","level":"faint","is_rush":false,"failed_in":1},{"batch":1,"customer":"Ash","name":"pond","level":"faint","is_rush":false,"failed_in":1}]},"last_batch":1,"runs":[{"number":1,"started":"2027-01-09T11:12:52.697587Z","rules":{"samples_between_checks":10,"duplicate_every":10,"check_value":50.000000,"check_tolerance":10.0,"blank_limit":0.500000,"duplicate_tolerance":20.0,"rich_from":100.000000,"faint_up_to":5.000000,"tray_rows":6,"tray_columns":10},"cups":["check","blank",{"sample":{"batch":1,"customer":"Ash","name":"heap","level":"ordinary","is_rush":false}},{"duplicate":{"batch":1,"customer":"Ash","name":"heap","level":"ordinary","is_rush":false}},{"sample":{"batch":1,"customer":"Ash","name":"pond","level":"ordinary","is_rush":false}},"check"],"status":{"measured":[50.000000,0.000000,0.100000,500.000000,1.000000,70.000000]}}]}