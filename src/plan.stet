// Chooses the pages for the next retest.

part proofs/plan

import time { Date }
import ./entry { Entry }
import ./report { Report }
import ./retest { Filter, Retest }
import ./site { Page, Site }

pub type PageLimit = Int where it >= 1

pub data Plan {
  day: Date,
  later_entries: Size,    // how many were left out, for being dated after `day`
  pages: List<Page>,      // the most pressing first
  retests: List<Retest>,  // page by page, then in the site's order of setups, then in the report's
  wanted_pages: Size,     // this and the next also count those that weren't taken
  wanted_retests: Size,
}

// Returns true if `page` has an unverified retest that's due before any that `other` has.
spec fn is_due_sooner(wanted: [Retest], page: Page, other: Page) -> Bool {
  any ours in wanted {
    ours.check.page == page and ours.status == :unverified and every theirs in wanted {
      if theirs.check.page == other and theirs.status == :unverified { ours.due < theirs.due }
    }
  }
}

spec fn failed_longer_ago(wanted: [Retest], page: Page, other: Page) -> Bool {
  any ours in wanted {
    ours.check.page == page and every theirs in wanted {
      if theirs.check.page == other { ours.last_failed < theirs.last_failed }
    }
  }
}

// The rule for pages. It doesn't use Rank, so that it can catch a slip there.
pub spec fn ranks_before(wanted: [Retest], page: Page, other: Page) -> Bool {
  is_due_sooner(wanted, page, other)
    or not is_due_sooner(wanted, other, page)
      and (failed_longer_ago(wanted, page, other)
        or not failed_longer_ago(wanted, other, page) and page < other)
}

// These are the first pages by rank, in order, and there are `limit` of them unless that's all.
pub spec fn are_first(pages: [Page], wanted: [Retest], limit: Int) -> Bool {
  pages.all_distinct(page => page)
    and (every page in pages {
      any retest in wanted { retest.check.page == page }
    })
    and (pages.size == limit
      or pages.size < limit and every retest in wanted { pages.has(retest.check.page) })
    and every at, page in pages {
      every retest in wanted {
        pages[..at + 1].has(retest.check.page) or ranks_before(wanted, page, retest.check.page)
      }
    }
}

// It has each retest of its pages as often as `wanted` does, and no others.
pub spec fn Plan.has_whole_pages_of(self, wanted: [Retest]) -> Bool {
  every retest: Retest {
    @retests.count_of(retest)
      == if @pages.has(retest.check.page) { wanted.count_of(retest) } else { 0 }
  }
}

// `site` and `entries` have to be those that the report was made from.
pub fn Plan.new(
  site: Site,
  report: Report,
  entries: [Entry],
  limit: PageLimit,
  filter: Filter = Filter {},
) -> Plan {
  claim result.day == report.day and result.later_entries == report.later_entries
  claim are_first(result.pages, retest.wanted(report, entries, filter), limit)
  claim result.has_whole_pages_of(retest.wanted(report, entries, filter))

  wanted = retest.wanted(report, entries, filter)
  by_page = wanted.group_by(retest => retest.check.page)
  var ranks = by_page.map((page, retests) => Rank.of(page, retests))
  proof pages_have_ranks(wanted, by_page, ranks)
  spec unsorted = ranks
  ranks.sort()
  proof permutation_distinct(ranks, unsorted, rank => rank.page)
  pages = ranks.first_items(limit).map(rank => rank.page)
  proof lowest_ranks_are_first(wanted, ranks, pages, limit)

  var taken = List<Retest>()
  for at, page in pages {
    invariant every retest: Retest {
      taken.count_of(retest)
        == if pages[..at].has(retest.check.page) { wanted.count_of(retest) } else { 0 }
    }

    prove not pages[..at].has(page)
    proof page_is_whole(wanted, page, by_page[page], in_order_of_setups(site, by_page[page]))
    taken.append(in_order_of_setups(site, by_page[page]))
  }

  Plan {
    day: report.day,
    later_entries: report.later_entries,
    pages,
    retests: taken,
    wanted_pages: by_page.size,
    wanted_retests: wanted.size,
  }
}

fn in_order_of_setups(site: Site, retests: [Retest]) -> List<Retest> {
  claim is_permutation(result, retests)

  retests.sorted_by(retest => site.position_of(retest.check.setup))
}

// Ranks compare field by field, and the lowest is taken first.
data Rank {
  has_no_unverified: Bool,
  date: Date,  // the earliest deadline of an unverified retest, or with none, the same as the next
  oldest_failure: Date,
  page: Page,
}

Rank is Ordered

fn Rank.of(page: Page, retests: [Retest]) -> Rank {
  claim result.page == page and result.sums_up(retests)

  due = retests.filter(retest => retest.status == :unverified).map(retest => retest.due).min()
  oldest_failure = retests.map(retest => retest.last_failed).min() else panic("a page has a retest")
  Rank { has_no_unverified: due is none, date: due else oldest_failure, oldest_failure, page }
}
