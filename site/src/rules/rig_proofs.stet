// Why each change to a rig leaves it without a loop.
part of rig

proof fn old_cables_make_no_loop(
  was: Rig,
  devices: Map<DeviceId, Device>,
  cables: Map<Inlet, Outlet>,
) {
  require every to, from in cables {
    was.cables.get(to) == from and devices.has(to.device) and devices.has(from.device)
  }

  claim every inlet, _ in cables { reaches_top(cables, inlet, devices.size) } by {
    cables_lead_down(was)
    loops.ranked_cables_end(devices, cables, it => was.depth(it), inlet, [])
  }
}

// The heir's cable now comes from two steps nearer the source, so the old depths still rank them.
proof fn bypass_makes_no_loop(was: Rig, passed: Inlet, heir: Inlet, cables: Map<Inlet, Outlet>) {
  require above(was.cables, heir) == passed
  require every to, from in cables {
    was.cables.get(if to == heir { passed } else { to }) == from
  }

  claim every inlet, _ in cables { reaches_top(cables, inlet, was.devices.size) } by {
    cables_lead_down(was)
    loops.ranked_cables_end(was.devices, cables, it => was.depth(it), inlet, [])
  }
}

proof fn new_cable_makes_no_loop(
  was: Rig,
  outlet: Outlet,
  inlet: Inlet,
  cables: Map<Inlet, Outlet>,
) {
  require can_join(was.devices, outlet, inlet) and not was.cables.has(inlet)
  require not was.hangs_from(Inlet { device: outlet.device, line: inlet.line }, inlet)
  require every to, from in cables {
    (to == inlet and from == outlet) or was.cables.get(to) == from
  }

  claim every start, _ in cables { reaches_top(cables, start, was.devices.size) } by {
    cables_lead_down(was)
    loops.ranked_cables_end(was.devices, cables, it => rank_below(was, inlet, it), start, [])
  }
}

// All that hangs from the new cable is ranked after all that doesn't.
spec fn rank_below(was: Rig, plugged: Inlet, inlet: Inlet) -> Int {
  was.depth(inlet) + if was.hangs_from(inlet, plugged) { was.devices.size + 1 } else { 0 }
}
