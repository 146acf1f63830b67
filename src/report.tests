test "two names with apostrophes aren't listed like one with a comma" {
  expect listed(["'t Hooft", "Lars'"]) != listed(["t Hooft, Lars"])
}
