// Decides which of two pages is registered first, from what's known about when each line runs.

// The first time that one step of the source runs.
pub data Event {
  scope: Int,      // The module, class or function that the step is in.
  position: Int,   // Its place among that scope's steps.
  block_end: Int,  // The steps from here on can be reached without this one.
  earliest: Int,   // It doesn't run before this tick of the portal's startup.
  latest: Int?,    // It has run by this tick. This is none if it might never run.
}

// Whether `a` has always run by the time that `b` runs.
pub fn precedes(a: Event, b: Event) -> Bool {
  leads_to(a, b) or (a.latest is some(tick) and tick < b.earliest)
}

fn leads_to(a: Event, b: Event) -> Bool {
  a.scope == b.scope and a.position < b.position < a.block_end
}

// How a page joins an app: its mounts, outermost first, and then its own registration.
pub type Chain = List<Event>

// Whether page `a` is sure to be in the table ahead of page `b`. A live mount also serves pages
// that are added to its section later.
pub fn is_ahead(a: Chain, b: Chain, are_mounts_live: Bool) -> Bool {
  fork = find_fork(a, b) else return false
  precedes(a[fork], b[fork]) and is_carried(a, fork, are_mounts_live)
}

// Whether a page is in the table after every startup.
pub fn is_certain(chain: Chain, are_mounts_live: Bool) -> Bool {
  chain.first()?.latest is not none and is_carried(chain, 0, are_mounts_live)
}

// Whether the event at `from` is sure to bring the rest of the chain with it.
fn is_carried(chain: Chain, from: Size, are_mounts_live: Bool) -> Bool {
  every i in from + 1..chain.size {
    precedes(chain[i], chain[i - 1]) or (are_mounts_live and chain[i].latest is not none)
  }
}

// Where two chains part. The two events there add to the same router.
fn find_fork(a: Chain, b: Chain) -> Size? {
  claim every at: Size { (result == at) == is_fork(a, b, at) }

  for at in 0..min(a.size, b.size) {
    if a[at] != b[at] { return at }
  }

  none
}

pub spec fn is_fork(a: Chain, b: Chain, at: Size) -> Bool {
  at < a.size and at < b.size and a[at] != b[at] and every i in 0..at { a[i] == b[i] }
}

// One real startup: the time of each event that happened.
pub type Run = Map<Event, Int>

pub spec fn is_possible(run: Run, events: [Event]) -> Bool {
  every event in events {
    (if run.get(event) is some(time) { time >= event.earliest })
      and (if event.latest is some(tick) { run.get(event) is some(time) and time <= tick })
      and every later in events {
        if leads_to(event, later) and run.has(later) { ran_before(run, event, later) }
      }
  }
}

pub spec fn ran_before(run: Run, a: Event, b: Event) -> Bool {
  run.get(a) is some(first) and run.get(b) is some(second) and first < second
}

// No startup that registers the loser leaves out the winner, or puts it second.
pub proof fn winner_is_first_in_every_run(
  winner: Chain,
  loser: Chain,
  are_mounts_live: Bool,
  run: Run,
) {
  require is_possible(run, winner + loser), every event in loser { run.has(event) }
  require is_ahead(winner, loser, are_mounts_live)
  claim every event in winner { run.has(event) }
  claim any at: Size {
    is_fork(winner, loser, at) and ran_before(run, winner[at], loser[at])
  }
}
