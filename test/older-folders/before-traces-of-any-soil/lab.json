{"stet_version":3,"rules":{"samples_between_checks":10,"duplicate_every":10,"check_value":50.000000,"check_tolerance":10.0,"blank_limit":0.500000,"duplicate_tolerance":20.0,"rich_from":100.000000,"faint_up_to":5.000000,"tray_rows":6,"tray_columns":10,"folder_code":"","carry_over":1.000,"dilution_step":10,"duplicate_result":"first","accepts_below_zero":false},"queue":{"samples":[]},"last_batch":3,"runs":[{"stet_version":2,"number":1,"started":"2027-01-09T13:36:10.336778Z","rules":{"samples_between_checks":3,"duplicate_every":1,"check_value":50.000000,"check_tolerance":10.0,"blank_limit":0.500000,"duplicate_tolerance":20.0,"rich_from":100.000000,"faint_up_to":5.000000,"tray_rows":6,"tray_columns":10,"folder_code":"","carry_over":0.100,"dilution_step":10,"duplicate_result":"mean","accepts_below_zero":false},"cups":["check","blank",{"sample":{"batch":1,"customer":"Ash Farm","name":"N1","level":"ordinary","is_rush":false,"seemed_rich":false,"seemed_faint":false,"dilution":1}},{"duplicate":{"batch":1,"customer":"Ash Farm","name":"N1","level":"ordinary","is_rush":false,"seemed_rich":false,"seemed_faint":false,"dilution":1}},{"sample":{"batch":1,"customer":"Ash Farm","name":"N2","level":"ordinary","is_rush":false,"seemed_rich":false,"seemed_faint":false,"dilution":1}},"check","blank",{"duplicate":{"batch":1,"customer":"Ash Farm","name":"N2","level":"ordinary","is_rush":false,"seemed_rich":false,"seemed_faint":false,"dilution":1}},{"sample":{"batch":1,"customer":"Ash Farm","name":"N3","level":"ordinary","is_rush":false,"seemed_rich":false,"seemed_faint":false,"dilution":1}},{"duplicate":{"batch":1,"customer":"Ash Farm","name":"N3","level":"ordinary","is_rush":false,"seemed_rich":false,"seemed_faint":false,"dilution":1}},"check"],"status":{"measured":[{"exactly":50.000000},{"exactly":0.000000},{"exactly":20.000000},{"exactly":24.000000},{"exactly":30.000000},{"exactly":50.000000},{"exactly":6.000000},{"exactly":36.000000},{"exactly":12.000000},{"exactly":12.000000},{"exactly":50.000000}]}},{"stet_version":2,"number":2,"started":"2027-01-09T13:36:12.130223Z","rules":{"samples_between_checks":10,"duplicate_every":10,"check_value":50.000000,"check_tolerance":10.0,"blank_limit":0.500000,"duplicate_tolerance":20.0,"rich_from":100.000000,"faint_up_to":5.000000,"tray_rows":6,"tray_columns":10,"folder_code":"","carry_over":1.000,"dilution_step":10,"duplicate_result":"first","accepts_below_zero":false},"cups":["check","blank",{"sample":{"batch":2,"customer":"Ash Farm","name":"N1","level":"ordinary","is_rush":false,"seemed_rich":false,"seemed_faint":false,"dilution":1}},{"duplicate":{"batch":2,"customer":"Ash Farm","name":"N1","level":"ordinary","is_rush":false,"seemed_rich":false,"seemed_faint":false,"dilution":1}},{"sample":{"batch":2,"customer":"Ash Farm","name":"N2","level":"ordinary","is_rush":false,"seemed_rich":false,"seemed_faint":false,"dilution":1}},{"sample":{"batch":2,"customer":"Ash Farm","name":"N3","level":"ordinary","is_rush":false,"seemed_rich":false,"seemed_faint":false,"dilution":1}},"check"],"status":{"measured":[{"exactly":50.000000},{"exactly":0.000000},{"exactly":20.000000},{"exactly":21.000000},{"exactly":99.000000},{"exactly":1.000000},{"exactly":50.000000}]}},{"stet_version":2,"number":3,"started":"2027-01-09T13:36:12.643739Z","rules":{"samples_between_checks":10,"duplicate_every":10,"check_value":50.000000,"check_tolerance":10.0,"blank_limit":0.500000,"duplicate_tolerance":20.0,"rich_from":100.000000,"faint_up_to":5.000000,"tray_rows":6,"tray_columns":10,"folder_code":"","carry_over":1.000,"dilution_step":10,"duplicate_result":"first","accepts_below_zero":false},"cups":["check","blank",{"sample":{"batch":3,"customer":"Ash Farm","name":"N1","level":"ordinary","is_rush":false,"seemed_rich":false,"seemed_faint":false,"dilution":1}},{"duplicate":{"batch":3,"customer":"Ash Farm","name":"N1","level":"ordinary","is_rush":false,"seemed_rich":false,"seemed_faint":false,"dilution":1}},{"sample":{"batch":3,"customer":"Ash Farm","name":"N2","level":"ordinary","is_rush":false,"seemed_rich":false,"seemed_faint":false,"dilution":1}},{"sample":{"batch":3,"customer":"Ash Farm","name":"N3","level":"ordinary","is_rush":false,"seemed_rich":false,"seemed_faint":false,"dilution":1}},"check"],"status":"waiting"}]}