test "case and spacing don't matter" {
  expect key("  Menu \t BUTTON\n") == key("menu button")
  expect key("menu\u{a0}button") == key("menu button")
}

test "a Romanian letter is the same however it was typed" {
  expect key("Coş de achiziţii") == key("coș de achiziții")
  expect key("COŞ") == key("cos\u{326}")
  expect key("cos\u{327}") == key("coș")
}

test "a sheet's mark doesn't matter, even among spaces and invisible characters" {
  name = each("=1", "+ Add", "-", "@home", "=\u{338}")
  expect key("{each("'", " '", "\u{200e}'", "'\u{ad}")}{name}") == key(name)
}

test "different names stay apart" {
  expect key("coș") != key("cos")
  expect key("1.4.1") != key("1.4.10")
  expect key("menu button") != key("menubutton")
}

expect tidy(" Menu \n button ") == "Menu button"

test "no invisible character matters, wherever it is" {
  name = "Cos\u{327} de  achiziții".char_list()
  for code in 0..0xe1000 {
    invisible = Char.of(u32(code)) else continue
    if not unicode.is_default_ignorable(invisible) { continue }
    for at in 0..=name.size {
      var pasted = copy name
      pasted.insert(at, invisible)
      expect key(pasted.map(c => "{c}").join("")) == key("coș de achiziții")
    }
  }
}
