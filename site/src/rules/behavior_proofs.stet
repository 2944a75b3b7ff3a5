// Induction along a route.
part of behavior

proof fn dead_by_feeds(rig: Rig, broken: [Connection], at: Connection) {
  claim is_dead(rig, broken, at)
    == (broken.has(at) or any feed in feeds(rig, at) { is_dead(rig, broken, feed) })

  holds_along_route(rig, at, step => is_end_or_feeds_it(rig, at, step))
  prove every feed in feeds(rig, at) {
    every step in route(rig, feed) { route(rig, at).has(step) }
  } by {
    holds_along_route(rig, feed, it => route(rig, at).has(it))
  }
}

spec fn is_end_or_feeds_it(rig: Rig, end: Connection, step: Connection) -> Bool {
  step == end or any feed in feeds(rig, end) { route(rig, feed).has(step) }
}

// What's true of a route's end, and passes from each connection to its feeds, is true of it all.
proof fn holds_along_route(rig: Rig, end: Connection, holds: fn(Connection) -> Bool) {
  require holds(end)
  require every step in route(rig, end) {
    if holds(step) {
      every feed in feeds(rig, step) { holds(feed) }
    }
  }

  claim every step in route(rig, end) { holds(step) }

  holds_of_first(rig, end, holds, route(rig, end).size)
}

proof fn holds_of_first(rig: Rig, end: Connection, holds: fn(Connection) -> Bool, count: Int) {
  require holds(end) and 0 <= count <= route(rig, end).size
  require every step in route(rig, end) {
    if holds(step) {
      every feed in feeds(rig, step) { holds(feed) }
    }
  }

  claim every i in 0..count { holds(route(rig, end)[i]) }
  decreases count

  if count > 0 { holds_of_first(rig, end, holds, count - 1) }
}
