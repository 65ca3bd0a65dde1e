// Decides which of one app's pages gets a request.
import ./order { Run }
import ./page { Page }
import ./pattern
import ./requests { Request, accepts, gets }

pub type Standing =
  | wins     // No other page can get the request.
  | may_win  // The source doesn't settle which of several pages gets it.
  | loses    // A page that also takes it is sure to be ahead.

// The pages that would take the request, in the table's order, except that the losers come last.
pub fn rank(pages: [Page], request: Request, are_mounts_live: Bool) -> List<(Page, Standing)> {
  claim is_exact(result, pages, request, are_mounts_live)

  rivals = pages.filter(
    page => page.methods.has(request.method) and pattern.matches(page.pattern, request.address)
  )
  leaders = rivals.filter(page => not is_beaten(page, rivals, are_mounts_live))
  losers = rivals.filter(page => is_beaten(page, rivals, are_mounts_live))
  lead: Standing = if leaders.size == 1 { :wins } else { :may_win }
  ranked = leaders.map(page => (copy page, lead)) + losers.map(page => (copy page, Standing.loses))
  prove every i in 0..ranked.size {
    ranked[i].1 == if i < leaders.size { lead } else { :loses }
  }

  prove if leaders.size > 1 { ranked[0].1 == :may_win and ranked[1].1 == :may_win }
  ranked
}

fn is_beaten(page: Page, rivals: [Page], are_mounts_live: Bool) -> Bool {
  rivals.any(other => order.is_ahead(other.chain, page.chain, are_mounts_live))
}

pub spec fn is_exact(
  ranked: [(Page, Standing)],
  pages: [Page],
  request: Request,
  are_mounts_live: Bool,
) -> Bool {
  has_only_takers = every (page, _) in ranked { pages.has(page) and accepts(page, request) }
  has_every_taker = every page in pages {
    if accepts(page, request) {
      any (listed, _) in ranked { listed == page }
    }
  }

  has_true_losers = every (page, standing) in ranked {
    (standing == :loses) == any other in pages {
      accepts(other, request) and order.is_ahead(other.chain, page.chain, are_mounts_live)
    }
  }

  // A page wins just if it's the only one that doesn't lose.
  has_true_winner = every i in 0..ranked.size {
    if ranked[i].1 != :loses {
      (ranked[i].1 == :wins) == every j in 0..ranked.size { j == i or ranked[j].1 == :loses }
    }
  }

  has_only_takers and has_every_taker and has_true_losers and has_true_winner
}

// The harm to rule out: in some startup, the request goes to a page that the answer rules out.
pub proof fn real_taker_is_never_ruled_out(
  ranked: [(Page, Standing)],
  pages: [Page],
  request: Request,
  are_mounts_live: Bool,
  run: Run,
  taker: Page,
) {
  require is_exact(ranked, pages, request, are_mounts_live)
  require pages.has(taker), gets(taker, request, pages, run)
  require every other in pages { order.is_possible(run, other.chain + taker.chain) }
  claim any (page, _) in ranked { page == taker }
  claim every (page, standing) in ranked {
    if page == taker { standing != :loses } else { standing != :wins }
  }

  prove every other in pages {
    if order.is_ahead(other.chain, taker.chain, are_mounts_live) { not accepts(other, request) }
  } by {
    order.winner_is_first_in_every_run(other.chain, taker.chain, are_mounts_live, run)
  }
}
