// A referral is a redirect, a link or a form, by which the portal sends its own visitors on. Unlike
// a request, it has a place in the source, and may leave its method or part of its address open.
import ./page { Page, Place }
import ./pattern { Address, Pattern }
import ./requests { Miss }
import ./shape { Shape }
import ./source { Warning }
import ./stencil { Stencil }

pub type Target = exact(Address) | with_holes(Stencil)

pub data Referral {
  place: Place,
  link: Text,  // The address as it's written.
  target: Target,
  method: Text?,  // If it's none, any method will do.
}

pub data Referrals { checked: List<Referral> = [], computed: Int = 0, warnings: List<Warning> = [] }

// A page, or the addresses that another server answers for any method.
pub type Destination {
  pub readonly pattern: Pattern,
  pub readonly methods: List<Text>?,
  shapes: List<Shape>,
}
  claim shape.are_shapes_of(@shapes, @pattern)

fn Destination.new(served: Pattern, methods: List<Text>?) -> Destination {
  Destination { pattern: served, methods, shapes: shape.linkable_shapes(served) }
}

pub fn destinations(pages: [Page], elsewhere: [Pattern]) -> List<Destination> {
  claim every referral: Referral {
    referral.arrives_at(result) == referral.is_served_by(pages, elsewhere)
  }

  pages.map(page => Destination(page.pattern, page.methods))
    + elsewhere.map(other => Destination(other, none))
}

fn Destination.matches(self, target: Target) -> Bool {
  match target {
    :exact(address) => pattern.matches(@pattern, address)
    :with_holes(holes) => holes.fits_any(@shapes)
  }
}

// This is none if the referral is served.
pub fn Referral.miss(self, known: [Destination]) -> Miss? {
  claim (result == :no_page) == every one in known { not @leads_to(one.pattern) }
  claim (result is none) == @arrives_at(known)

  var miss = Miss.no_page
  for one in known {
    if not one.matches(@target) { continue }
    methods = one.methods else return none
    if methods.has(@method else return none) { return none }
    miss = :wrong_method
  }

  miss
}

pub spec fn Referral.arrives_at(self, known: [Destination]) -> Bool {
  opaque
  any one in known { @is_taken_by(one.pattern, one.methods) }
}

pub spec fn Referral.is_served_by(self, pages: [Page], elsewhere: [Pattern]) -> Bool {
  opaque
  has_page = any page in pages { @is_taken_by(page.pattern, page.methods) }
  has_page or any other in elsewhere { @leads_to(other) }
}

pub spec fn Referral.leads_to(self, served: Pattern) -> Bool {
  opaque
  match @target {
    :exact(address) => pattern.matches(served, address)
    :with_holes(holes) => holes.can_reach(served)
  }
}

pub spec fn Referral.is_taken_by(self, served: Pattern, methods: List<Text>?) -> Bool {
  @leads_to(served)
    and if @method is some(needed) and methods is some(accepted) { accepted.has(needed) }
}
