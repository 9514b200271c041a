// What the other tests share.

import ./site { Site }

pub const site_json = """
  \{
    "setups": ["keyboard", "screen reader"],
    "days_to_repair": \{"critical": 7, "minor": 30},
    "pages": ["/", "/cart", "/help"],
    "components": \{"header": ["/", "/cart", "/help"], "search": ["/"]}
  }
  """

pub fn shop() -> Site { Site.from_json(site_json) }
