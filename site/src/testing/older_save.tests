// The round trip example, byte for byte as the page saved it before there were tanks.
pub const older_round_trip: Text = [
  `{"name":"Tern round trip",`,
  `"terms":{"limits":{"tank":1950.000,"launch":2750.000},`,
  `"payload":20.000,"residual":4.000,"reserve":2.0,`,
  `"allowances":{"estimated":25.0,"layout":15.0,"detailed":8.0,"existing":3.0,"weighed":0.0}},`,
  `"parts":[`,
  `{"id":6,"name":"Launch adapter","subsystem":"structure","quantity":1,"unit_mass":55.000,`,
  `"maturity":"existing","leaves_after":1},`,
  `{"id":7,"name":"Descent stage frame","subsystem":"structure","quantity":1,"unit_mass":150.000,`,
  `"maturity":"layout","leaves_after":3},`,
  `{"id":8,"name":"Landing leg","subsystem":"structure","quantity":4,"unit_mass":16.000,`,
  `"maturity":"layout","leaves_after":3},`,
  `{"id":9,"name":"Descent engine","subsystem":"propulsion","quantity":1,"unit_mass":58.000,`,
  `"maturity":"existing","leaves_after":3},`,
  `{"id":10,"name":"Descent tank","subsystem":"propulsion","quantity":4,"unit_mass":34.000,`,
  `"maturity":"detailed","leaves_after":3},`,
  `{"id":11,"name":"Surface battery","subsystem":"power","quantity":2,"unit_mass":17.500,`,
  `"maturity":"existing","leaves_after":3},`,
  `{"id":12,"name":"Robot arm","subsystem":"mechanisms","quantity":1,"unit_mass":28.000,`,
  `"maturity":"estimated","leaves_after":3},`,
  `{"id":13,"name":"Ascent stage frame","subsystem":"structure","quantity":1,"unit_mass":32.000,`,
  `"maturity":"estimated","leaves_after":5},`,
  `{"id":14,"name":"Ascent engine and tanks","subsystem":"propulsion","quantity":1,"unit_mass":52.000,`,
  `"maturity":"layout","leaves_after":5},`,
  `{"id":15,"name":"Flight avionics","subsystem":"avionics","quantity":1,"unit_mass":19.000,`,
  `"maturity":"detailed","leaves_after":5},`,
  `{"id":16,"name":"Entry capsule","subsystem":"thermal","quantity":1,"unit_mass":41.200,`,
  `"maturity":"weighed"}],`,
  `"phases":[`,
  `{"id":1,"name":"Separation","delta_v":0.0,"isp":320.0},`,
  `{"id":2,"name":"Orbit capture","delta_v":920.0,"isp":320.0},`,
  `{"id":3,"name":"Landing","delta_v":1950.0,"isp":320.0},`,
  `{"id":4,"name":"Ascent","delta_v":1870.0,"isp":310.0},`,
  `{"id":5,"name":"Return","delta_v":900.0,"isp":310.0}],`,
  `"next_id":17}`,
].join("")
