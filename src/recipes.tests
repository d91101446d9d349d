import ./brewery { with_pale_ale }

test "PLAN replaces or removes the whole plan, and RECIPE leaves it alone" {
  var brewery = with_pale_ale()
  for (line, listed) in [
    ("PLAN pale hops 1.016 mango 1.013", "1.0110 coldest=16.00 plan=hops:1.0160,mango:1.0130"),
    ("PLAN pale oak 1.02 oak 1.03", "1.0110 coldest=16.00 plan=oak:1.0200,oak:1.0300"),
    ("RECIPE pale 1.008 15", "1.0080 coldest=15.00 plan=oak:1.0200,oak:1.0300"),
    ("PLAN pale", "1.0080 coldest=15.00"),
  ] {
    expect brewery.send(line) == "OK"
    expect brewery.send("RECIPES") == "OK 1\npale finish={listed}"
  }
}

test "a plan can have eight steps, and a mistaken one changes nothing" {
  var brewery = with_pale_ale()
  expect brewery.send("PLAN pale{" oak 1.02".repeat(8)}") == "OK"
  listed = brewery.send("RECIPES")
  expect listed.count("oak:1.0200") == 8
  for (line, rejection) in [
    ("PLAN", "arguments"),
    ("PLAN pale cherries", "arguments"),
    ("PLAN pale cherries 1.014 oak", "arguments"),
    ("PLAN pale cherries 14", "bad_gravity"),
    ("PLAN pale cherries 1.014 Oak 1.01", "bad_name"),
    ("PLAN nope a 1.01", "no_recipe"),
    ("PLAN nope", "no_recipe"),
    ("PLAN pale{" hops 1.02".repeat(9)}", "full"),
  ] {
    expect brewery.send(line) == "ERR {rejection}"
    expect brewery.send("RECIPES") == listed
  }
}
