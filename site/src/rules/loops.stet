// What it means for cables to have no loop, and why changing a rig can't make one.
import ./devices { Device, DeviceId, Inlet, Outlet }

// The inlet that's one cable nearer the source. A desk or the mains has no such socket, but stands
// for one here, at the top of its chain.
pub fn above(cables: Map<Inlet, Outlet>, inlet: Inlet) -> Inlet? {
  outlet = try cables.get(inlet)
  Inlet { device: outlet.device, line: inlet.line }
}

// How many cables lead up from an inlet, counting no further than `limit`.
pub spec fn hops(cables: Map<Inlet, Outlet>, inlet: Inlet, limit: Int) -> Int {
  claim 0 <= result <= max(limit, 0)

  if limit <= 0 { return 0 }
  next = above(cables, inlet) else return 0
  1 + hops(cables, next, limit - 1)
}

// Whether the way up from an inlet ends in fewer than `limit` cables. Around a loop it never ends.
pub fn reaches_top(cables: Map<Inlet, Outlet>, inlet: Inlet, limit: Size) -> Bool {
  claim result == (hops(cables, inlet, limit) < limit)

  var at = inlet
  for done in 0..limit {
    invariant hops(cables, inlet, limit) == done + hops(cables, at, limit - done)

    at = above(cables, at) else return true
  }

  false
}

// Once the count has reached the top, a higher limit doesn't change it.
pub proof fn limit_is_ignored(cables: Map<Inlet, Outlet>, inlet: Inlet, limit: Int, higher: Int) {
  require hops(cables, inlet, limit) < limit <= higher
  claim hops(cables, inlet, higher) == hops(cables, inlet, limit)
  decreases limit

  if above(cables, inlet) is some(next) { limit_is_ignored(cables, next, limit - 1, higher - 1) }
}

// If inlets can be ranked so that each cable comes from a lower rank, the way up meets no device
// twice. So it ends before it has used up the devices that it hasn't `passed`.
pub proof fn ranked_cables_end(
  devices: Map<DeviceId, Device>,
  cables: Map<Inlet, Outlet>,
  rank: fn(Inlet) -> Int,
  inlet: Inlet,
  passed: [DeviceId],
) {
  require every to, from in cables {
    devices.has(from.device) and rank(Inlet { device: from.device, line: to.line }) < rank(to)
  }

  require devices.has(inlet.device) and passed.all_distinct(id => id)
  require every device in passed {
    devices.has(device) and rank(inlet) < rank(Inlet { device, line: inlet.line })
  }

  claim hops(cables, inlet, devices.size - passed.size) < devices.size - passed.size
  decreases max(0, devices.size - passed.size)

  pigeonhole(passed + [inlet.device], id => id, devices.keys())
  if above(cables, inlet) is some(next) {
    ranked_cables_end(devices, cables, rank, next, passed + [inlet.device])
  }
}
