// Finds the source's literal redirects, and checks them against the table.
import ./address
import ./conventions { Conventions }
import ./names { Names }
import ./page { Page, Place }
import ./pattern { Address }
import ./senders
import ./source { Warning }

pub data Redirect {
  place: Place,
  link: Text,
  target: Address,
  keeps_method: Bool,  // It may be followed with any method, and not only GET.
}

pub data Redirects { literal: List<Redirect> = [], computed: Int = 0, warnings: List<Warning> = [] }

pub fn find(edit names: Names, conventions: Conventions) -> Redirects {
  calls = senders.find(edit names, conventions)
  var found = Redirects {}
  for site in calls.unreadable {
    found.warnings.push(Warning {
      place: names.source.place(site),
      message: "this may be a redirect made through a partial, but it isn't checked",
    })
  }

  for sent in calls.sent {
    :text(link) = sent.target else {
      found.computed += 1
      continue
    }

    place = names.source.place(sent.site)
    match address.read_link(link) {
      :on_site(target) =>
        found.literal.push(Redirect { place, link, target, keeps_method: sent.keeps_method })
      :relative => found.warnings.push(Warning {
        place,
        message: "the redirect to {link} is relative, so it isn't checked",
      })
      :same_page | :external => {}
    }
  }

  found
}

pub type Fate = arrives | wrong_method | no_page

pub fn Redirect.fate(self, pages: [Page]) -> Fate {
  claim (result == :no_page) == every row in pages { not pattern.matches(row.pattern, @target) }
  claim (result == :arrives) == any row in pages { @is_taken_by(row) }

  var fate = Fate.no_page
  for row in pages {
    if not pattern.matches(row.pattern, @target) { continue }
    if @keeps_method or row.methods.has("GET") { return :arrives }
    fate = :wrong_method
  }

  fate
}

pub spec fn Redirect.is_taken_by(self, row: Page) -> Bool {
  pattern.matches(row.pattern, @target) and (@keeps_method or row.methods.has("GET"))
}
