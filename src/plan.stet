// Chooses the pages for the next retest.

import time { Date }
import ./entry { Entry }
import ./report { Report }
import ./retest { Filter, Retest }
import ./site { Page, Site }

pub type PageLimit = Int where it >= 1

pub data Plan {
  day: Date,
  later_entries: Size,    // how many were left out, for being dated after `day`
  pages: List<Page>,      // the most pressing first
  retests: List<Retest>,  // page by page, then in the site's order of setups, then in the report's
  wanted_pages: Size,     // this and the next also count those that weren't taken
  wanted_retests: Size,
}

// `site` and `entries` have to be those that the report was made from.
pub fn Plan.new(
  site: Site,
  report: Report,
  entries: [Entry],
  limit: PageLimit,
  filter: Filter = Filter {},
) -> Plan {
  wanted = retest.wanted(report, entries, filter)
  by_page = wanted.group_by(retest => retest.check.page)
  ranks = by_page.map((page, retests) => Rank.of(page, retests)).sorted()
  pages = ranks.first_items(limit).map(rank => rank.page)
  Plan {
    day: report.day,
    later_entries: report.later_entries,
    pages,
    retests: pages.flat_map(page => in_order_of_setups(site, by_page[page])),
    wanted_pages: by_page.size,
    wanted_retests: wanted.size,
  }
}

fn in_order_of_setups(site: Site, retests: [Retest]) -> List<Retest> {
  retests.sorted_by(retest => site.position_of(retest.check.setup))
}

// Ranks compare field by field, and the lowest is taken first.
data Rank {
  has_no_unverified: Bool,
  date: Date,  // the earliest deadline of an unverified retest, or with none, the same as the next
  oldest_failure: Date,
  page: Page,
}

Rank is Ordered

fn Rank.of(page: Page, retests: [Retest]) -> Rank {
  due = retests.filter(retest => retest.status == :unverified).map(retest => retest.due).min()
  oldest_failure = retests.map(retest => retest.last_failed).min() else panic("a page has a retest")
  Rank { has_no_unverified: due is none, date: due else oldest_failure, oldest_failure, page }
}
