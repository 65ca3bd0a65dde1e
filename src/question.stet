// The value of --request: an address, or a method, one space and an address.
import ./address
import ./page { Method }
import ./requests { Request }

pub type Question {
  pub readonly link: Text,  // The address as it's given.
  pub readonly request: Request,
}
  claim address.read_link(@link) == :on_site(@request.address)

pub Question is Shown {
  fn text(self) -> Text { "{@request.method} {@link}" }
}

pub Question is FromText {
  misfit = "must be a path such as /bills, or one method, a space and a path"

  fn read(text: Str) -> Question? {
    if address.without_breaks(text).starts_with("/") { return ask("GET", text) }
    (method, link) = text.cut(' ')
    ask(try Method.of(method.upper_ascii()), try link)
  }
}

fn ask(method: Method, link: Str) -> Question? {
  :on_site(words) = address.read_link(link) else return none
  Question { link, request: Request { method, address: words } }
}
