// What the other tests share.

import time { Date }
import ./site { Site }

pub const site_json = """
  \{
    "setups": ["keyboard", "screen reader"],
    "days_to_repair": \{"critical": 7, "minor": 30},
    "pages": ["/", "/cart", "/help"],
    "components": \{"header": ["/", "/cart", "/help"], "search": ["/"]}
  }
  """

pub fn shop() -> Site { Site.from_json(site_json) }

// Returns the nth day, counting from 1 January 2027.
pub fn day(n: Int) -> Date {
  Date { year: 2026, month: 12, day: 31 }.plus_days(n) else panic("tests use nearby days")
}
