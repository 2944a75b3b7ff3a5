import ./rules/routes { cable, circuit, inside }
import ./rules/small_rig { a, desk, distro, mains, splitter }

fn ask(at: Connection) -> Text { question(small_rig.build(), at) }

// The proofs take Yes to mean that this very connection is live, so each question has to ask that.
test ask {
  cable(a, :control)         => "Put a tester on the control plug going into A. Is there a signal?"
  cable(a, :power)           => "Put a tester on the power plug going into A. Is there power?"
  inside(a, :control)        => "Does A follow the desk?"
  inside(a, :power)          => "Is the display on A lit?"
  inside(splitter, :control) => "Is the signal light on Splitter lit?"
  inside(splitter, :power)   => "Is the power light on Splitter lit?"
  inside(desk, :control)     => "Does Desk show that it's sending, with blackout off?"
  inside(distro, :power)     => "Is the power light on Distro lit?"
  circuit(distro, 2)         => "Is the light for circuit 2 on Distro lit?"
  inside(mains, :power)      => "Is the power light on Mains lit?"
}

fn yes_and_no(at: Connection) -> Text {
  [true, false].map(is_live => answer(small_rig.build(), Reading { at, is_live })).join(" / ")
}

test yes_and_no {
  cable(a, :control)         => "The control plug going into A has signal / The control plug going into A has no signal"
  cable(a, :power)           => "The power plug going into A has power / The power plug going into A has no power"
  inside(a, :control)        => "A follows the desk / A doesn't follow the desk"
  inside(a, :power)          => "The display on A is lit / The display on A is dark"
  inside(splitter, :control) => "The signal light on Splitter is lit / The signal light on Splitter is dark"
  inside(desk, :control)     => "Desk is sending / Desk isn't sending"
  inside(distro, :power)     => "The power light on Distro is lit / The power light on Distro is dark"
  circuit(distro, 2)         => "The light for circuit 2 on Distro is lit / The light for circuit 2 on Distro is dark"
}

fn to_fix(at: Connection) -> Text { remedy(small_rig.build(), at) }

// Only a cable has a socket that could be to blame.
test to_fix {
  inside(a, :control)        => "Check its address and its mode. If they're right, it needs service."
  inside(a, :power)          => "Check its switch. Then unplug it, and check its fuse."
  inside(splitter, :control) => "Switch it off and on again. If that doesn't help, swap it."
  inside(desk, :control)     => "Check the blackout key, the grand master and the output settings."
  inside(distro, :power)     => "Have the venue's electrician find out why it's off."
  inside(mains, :power)      => "Have the venue's electrician find out why it's off."
}
