import sim
import tasks
import ./samples { shop, site_json }

fn site_with(old_text: Str, new_text: Str) -> Site {
  Site.from_json(site_json.replace(old_text, new_text))
}

test "a name is found however it's spelled" {
  expect shop().page(" /Cart") == "/cart"
  expect shop().component("HEADER") == "header"
  expect shop().setup("Screen  Reader") == "screen reader"
  expect shop().severity("Minor") == Severity { name: "minor", days_to_repair: 30 }
}

test "a name that isn't declared is refused" {
  expect shop().page("/basket") fails NameError.unknown(:page, "/basket")
  expect shop().component("/") fails NameError.unknown(:component, "/")
  expect shop().setup("mouse") fails NameError.unknown(:setup, "mouse")
  expect shop().severity(" ") fails NameError.blank(:severity)
}

test "a component is traced to each of its pages once" {
  expect shop().pages_using("header").keys() == ["/", "/cart", "/help"]
  twice = site_with(`"search": ["/"]`, `"search": ["/help", "/", "/HELP"]`)
  expect twice.pages_using("search").keys() == ["/help", "/"]
}

test "a component is traced to all the pages listed for it, however many there are" {
  pages = List.filled_by(each(0, 1, 4, 300), n => "/page {n}")
  site = Site.new(Description {
    setups: ["keyboard"],
    days_to_repair: Map(),
    pages: pages + ["/unused"],
    components: Map.of_pairs([("Top  Bar", pages.map(page => page.upper_ascii())), ("chat", [])]),
  })

  expect site.pages_using(site.component("top bar")).keys() == pages.map(page => Page(page))
  expect site.pages_using(site.component("chat")).is_empty()
}

test "another site's component isn't taken to have no pages" {
  sim.allow_panics(1)
  expect tasks.isolated(() => shop().pages_using("footer")) fails tasks.StopReport { .. }
}

test "a site with a bad name is refused" {
  expect site_with(`["/"]`, `["/home"]`) fails NameError.unknown(:page, "/home")
  expect site_with("search", "Header") fails NameError.repeated(:component, "Header")
  expect site_with(`"pages": [`, `"pages": ["=b", "'=b", `) fails NameError.repeated(:page, "'=b")
  expect site_with("keyboard", "") fails NameError.blank(:setup)
}

test "a site of the wrong shape is refused" {
  expect site_with("30", "-1") fails json.Error { .. }
  expect site_with("components", "component") fails json.Error { .. }
  expect site_with("search", "header") fails json.Error { .. }
  expect site_with("minor", "critical") fails json.Error { .. }
}
