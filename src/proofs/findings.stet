// What it means for a report to be true, and the harm that a true one rules out.
part of report

// The findings are just those that its tables, redirects and links call for.
pub spec fn Report.is_true(self, conventions: Conventions) -> Bool {
  has_true_tables = every (one, found) in @tables {
    one.is_as_written(conventions)
      and collisions.are_exact(found, one.pages, conventions.mounts_are_live)
      and collisions.has_exact_overlaps(found, one.pages)
      and (@crowded_out.size > 0
        or collisions.are_reachable(one.pages, conventions.mounts_are_live))
  }

  has_true_tables and @is_judged_truly(@redirects) and @is_judged_truly(@links)
}

spec fn Report.is_judged_truly(self, judged: Judged) -> Bool {
  judged.is_exact(referral => @is_served(referral))
}

spec fn Judged.is_exact(self, is_served: fn(Referral) -> Bool) -> Bool {
  has_only_dead_ends = every dead in @dead {
    @found.checked.has(dead.referral) and not is_served(dead.referral)
  }

  has_every_dead_end = every referral in @found.checked {
    is_served(referral) or any dead in @dead { dead.referral == referral }
  }

  has_only_dead_ends and has_every_dead_end
}

spec fn Report.is_served(self, referral: Referral) -> Bool {
  opaque
  has_page = any (one, _) in @tables {
    any page in one.pages { referral.is_taken_by(page.pattern, page.methods) }
  }

  has_page or any other in @elsewhere { referral.leads_to(other) }
}

pub spec fn Report.has_tables(self, wanted: [Table]) -> Bool {
  @tables.size == wanted.size and every i in 0..wanted.size { @tables[i].0 == wanted[i] }
}

spec fn Report.has_warnings(self, wanted: [Warning]) -> Bool {
  every warning in wanted { @warnings.has(warning) }
}

// The exit codes that README.md promises.
pub spec fn Report.calls_for(self, exit_code: u8) -> Bool {
  has_harmful_collision = any (_, found) in @tables {
    any collision in found {
      collision.verdict is :hidden | :partly_hidden | :order_unknown
    }
  }

  has_fault = has_harmful_collision
    or @crowded_out.size > 0
    or @redirects.dead.size > 0
    or @links.dead.size > 0
  is_complete = @warnings.size == 0 and any (one, _) in @tables { one.pages.size > 0 }
  match exit_code {
    0 => not has_fault and is_complete
    1 => has_fault
    3 => not has_fault and not is_complete
    else => false
  }
}

// The harm to rule out: the check doesn't fail, and yet a page, a redirect or a link loses its
// visitors.
pub proof fn harm_fails_the_check(findings: Report, conventions: Conventions, exit_code: u8) {
  require findings.is_true(conventions), findings.calls_for(exit_code), exit_code != 1
  claim every (one, _) in findings.tables {
    collisions.are_safe(one.pages, conventions.mounts_are_live)
      and collisions.are_reachable(one.pages, conventions.mounts_are_live)
  }

  claim every referral in findings.redirects.found.checked { findings.is_served(referral) }
  claim every referral in findings.links.found.checked { findings.is_served(referral) }
}

// What a reader sees: each example, as it's printed, matches all of its patterns as they're
// written.
pub proof fn printed_examples_match(findings: Report, conventions: Conventions) {
  require findings.is_true(conventions)
  claim every (one, found) in findings.tables {
    every collision in found {
      address.spells(address.text(collision.example), collision.example)
        and written.matches(conventions.blanks, one.pages[collision.first].path, collision.example)
        and written.matches(conventions.blanks, one.pages[collision.second].path, collision.example)
        and if collision.verdict is :overlap(winner) {
          written.matches(conventions.blanks, one.pages[winner].path, collision.example)
        }
    }
  }
}
