// The requests that the portal sends its own visitors on to make, and whether they're served.
import ./page { Page, Place }
import ./pattern { Address }
import ./source { Warning }

pub data Request {
  place: Place,
  link: Text,  // The address as it's written.
  target: Address,
  method: Text?,  // If it's none, any method will do.
}

pub data Requests { checked: List<Request> = [], computed: Int = 0, warnings: List<Warning> = [] }

pub type Fate = arrives | wrong_method | no_page

pub fn Request.fate(self, pages: [Page]) -> Fate {
  claim (result == :no_page) == every row in pages { not pattern.matches(row.pattern, @target) }
  claim (result == :arrives) == any row in pages { @is_taken_by(row) }

  var fate = Fate.no_page
  for row in pages {
    if not pattern.matches(row.pattern, @target) { continue }
    if row.methods.has(@method else return :arrives) { return :arrives }
    fate = :wrong_method
  }

  fate
}

pub spec fn Request.is_taken_by(self, row: Page) -> Bool {
  pattern.matches(row.pattern, @target) and if @method is some(needed) { row.methods.has(needed) }
}
