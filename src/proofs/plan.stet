part of plan

// The rank's dates are the earliest of these retests.
spec fn Rank.sums_up(self, retests: [Retest]) -> Bool {
  (any retest in retests { retest.last_failed == @oldest_failure })
    and (every retest in retests {
      @oldest_failure <= retest.last_failed
        and if retest.status == :unverified { not @has_no_unverified and @date <= retest.due }
    })
    and if @has_no_unverified {
      @date == @oldest_failure
    } else {
      any retest in retests { retest.status == :unverified and retest.due == @date }
    }
}

spec fn Rank.is_right(self, wanted: [Retest]) -> Bool {
  @sums_up(wanted.filter(retest => retest.check.page == @page))
}

// There's one rank for each page that has a wanted retest.
spec fn are_ranks_of(ranks: [Rank], wanted: [Retest]) -> Bool {
  ranks.all_distinct(rank => rank.page)
    and (every rank in ranks { rank.is_right(wanted) })
    and every retest in wanted {
      any rank in ranks { rank.page == retest.check.page }
    }
}

proof fn pages_have_ranks(wanted: [Retest], by_page: Map<Page, List<Retest>>, ranks: [Rank]) {
  require every retest in wanted { by_page.has(retest.check.page) }
  require every page, retests in by_page {
    identical(retests, wanted.filter(retest => retest.check.page == page))
  }

  require ranks.size == by_page.size
  require every at, rank in ranks {
    rank.page == by_page.key_at(at) and rank.sums_up(by_page[rank.page])
  }

  claim are_ranks_of(ranks, wanted)
}

// Comparing two ranks is the same as following the rule.
proof fn lower_ranks_before(wanted: [Retest], rank: Rank, other: Rank) {
  require rank.is_right(wanted), other.is_right(wanted), rank < other, rank.page != other.page

  claim ranks_before(wanted, rank.page, other.page)
}

proof fn lowest_ranks_are_first(wanted: [Retest], ranks: [Rank], pages: [Page], limit: Int) {
  require are_ranks_of(ranks, wanted), limit >= 0, pages.size == min(limit, ranks.size)
  require every j in 0..ranks.size {
    every i in 0..j { not ranks[j] < ranks[i] }
  }

  require every at, page in pages { page == ranks[at].page }

  claim are_first(pages, wanted, limit)

  prove every j in 0..ranks.size {
    every i in 0..j { ranks_before(wanted, ranks[i].page, ranks[j].page) }
  } by {
    lower_ranks_before(wanted, ranks[i], ranks[j])
  }
}

proof fn page_is_whole(wanted: [Retest], page: Page, group: [Retest], rows: [Retest]) {
  require identical(group, wanted.filter(retest => retest.check.page == page))
  require is_permutation(rows, group)

  claim every retest: Retest {
    rows.count_of(retest) == if retest.check.page == page { wanted.count_of(retest) } else { 0 }
  }
}
