// A request as the server gets it, and which page it goes to.
import ./order { Run }
import ./page { Page }
import ./pattern { Address }

pub data Request { method: Text, address: Address }

// Why a request or a referral isn't served.
pub type Miss = no_page | wrong_method

pub spec fn accepts(page: Page, request: Request) -> Bool {
  page.methods.has(request.method) and pattern.matches(page.pattern, request.address)
}

pub spec fn is_registered(page: Page, run: Run) -> Bool {
  every event in page.chain { run.has(event) }
}

// The framework serves the first match.
pub spec fn gets(page: Page, request: Request, pages: [Page], run: Run) -> Bool {
  is_registered(page, run) and accepts(page, request) and not any other in pages {
    is_registered(other, run) and accepts(other, request) and any at: Size {
      order.is_fork(other.chain, page.chain, at)
        and order.ran_before(run, other.chain[at], page.chain[at])
    }
  }
}
