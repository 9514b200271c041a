test "only a first =, +, - or @ is marked" {
  formula = each("=1+1", "+40", "- no label", "-", "@home")
  expect add(formula) == "'{formula}"

  other = each("", "1.4.3", "2027-01-07", "a=b", "– pale", "−1", "'Buy'", "'=1", " =1")
  expect add(other) == other
}
