// Decides which of one app's pages gets a request.
import ./collisions { Request }
import ./order
import ./page { Page }
import ./pattern

pub type Standing =
  | wins     // No other page can get the request.
  | may_win  // The source doesn't settle which of several pages gets it.
  | loses    // A page that also takes it is sure to be ahead.

// The pages that would take the request, in the table's order, except that the losers come last.
pub fn rank(pages: [Page], request: Request, are_mounts_live: Bool) -> List<(Page, Standing)> {
  rivals = pages.filter(
    row => row.methods.has(request.method) and pattern.matches(row.pattern, request.address)
  )
  leaders = rivals.filter(row => not is_beaten(row, rivals, are_mounts_live))
  losers = rivals.filter(row => is_beaten(row, rivals, are_mounts_live))
  lead: Standing = if leaders.size == 1 { :wins } else { :may_win }
  leaders.map(row => (copy row, lead)) + losers.map(row => (copy row, Standing.loses))
}

fn is_beaten(row: Page, rivals: [Page], are_mounts_live: Bool) -> Bool {
  rivals.any(other => order.is_ahead(other.chain, row.chain, are_mounts_live))
}
