// Finds the source's literal redirects.
import ./address
import ./conventions { Conventions }
import ./names { Names }
import ./referrals { Referral, Referrals }
import ./senders
import ./source { Warning }

pub fn find(edit names: Names, conventions: Conventions) -> Referrals {
  calls = senders.find(edit names, conventions)
  var found = Referrals {}
  for site in calls.unreadable {
    found.warnings.push(Warning {
      place: names.source.place(site),
      message: "this may be a redirect made through a partial, but it isn't checked",
    })
  }

  for sent in calls.sent {
    :text(link) = sent.target else {
      found.computed += 1
      continue
    }

    place = names.source.place(sent.site)
    method: Text? = if sent.keeps_method { none } else { "GET" }
    match address.read_link(link) {
      :on_site(target) =>
        found.checked.push(Referral { place, link, target: :exact(target), method })
      :relative => found.warnings.push(Warning {
        place,
        message: "the redirect to {link} is relative, so it isn't checked",
      })
      :same_page | :external => {}
    }
  }

  found
}
