test "case and spacing don't matter" {
  expect key("  Menu \t BUTTON\n") == key("menu button")
  expect key("menu\u{a0}button") == key("menu button")
}

test "a Romanian letter is the same however it was typed" {
  expect key("Coş de achiziţii") == key("coș de achiziții")
  expect key("COŞ") == key("cos\u{326}")
  expect key("cos\u{327}") == key("coș")
}

test "different names stay apart" {
  expect key("coș") != key("cos")
  expect key("1.4.1") != key("1.4.10")
  expect key("menu button") != key("menubutton")
}

expect tidy(" Menu \n button ") == "Menu button"
