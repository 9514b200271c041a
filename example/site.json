{
  "setups": ["keyboard", "screen reader"],
  "days_to_repair": {"critical": 7, "serious": 30, "minor": 90},
  "pages": ["/", "/cart", "/contact"],
  "components": {
    "header": ["/", "/cart", "/contact"],
    "chat": ["/cart", "/contact"]
  }
}
