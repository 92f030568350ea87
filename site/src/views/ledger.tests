import test_tabs { css, open_tab }

test "the mass is followed through every burn and release" with test_tabs {
  tab = open_tab("/")
  tab.resize(1440, 1400)
  tab.click("Mass by phase")
  expect tab.texts(css(".sheet tr[aria-rowindex]")) == [
    "Mass, kg Separation Course trims Orbit capture Deorbit Braking Touchdown At the end",
    "Structure 161.360 128.400 128.400 128.400 128.400 128.400 128.400",
    "Propulsion 139.510 139.510 139.510 139.510 139.510 139.510 139.510",
    "Power 44.184 44.184 23.484 23.484 23.484 23.484 23.484",
    "Avionics 34.680 34.680 34.680 34.680 34.680 34.680 34.680",
    "Guidance 14.375 14.375 14.375 14.375 14.375 14.375 14.375",
    "Comms 8.034 8.034 8.034 8.034 8.034 8.034 8.034",
    "Thermal 20.000 20.000 20.000 20.000 20.000 20.000 20.000",
    "Other 58.200 58.200 58.200 3.000 3.000 0.000 0.000",
    "Dry mass 480.343 447.383 426.683 371.483 371.483 368.483 368.483",
    "Payload 110.000 110.000 110.000 110.000 110.000 110.000 0.000",
    "Propellant 810.763 810.763 781.635 458.398 450.743 54.880 14.000",
    "Total 1,401.106 1,368.146 1,318.318 939.881 932.226 533.363 382.483",
    "Burned 0.000 29.128 323.237 7.655 395.863 40.880",
    "Released 32.960 20.700 55.200 0.000 3.000 110.000",
  ]
  tab.type("It leaves after", "Stays aboard")
  expect tab.texts(css("td:last-child .total")) == ["368.483", "492.483"]
}
