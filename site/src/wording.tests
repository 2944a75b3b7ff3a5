import ./rules/routes { cable, inside }
import ./rules/small_rig { a, desk, distro, mains, splitter }

fn ask(at: Connection) -> Text { question(small_rig.build(), at) }

// The proofs take Yes to mean that this very connection is live, so each question has to ask that.
test ask {
  cable(a, :control)         => "Put a tester on the control plug going into A. Is there a signal?"
  cable(a, :power)           => "Put a tester on the power plug going into A. Is there power?"
  inside(a, :control)        => "Does A follow the desk?"
  inside(a, :power)          => "Is the display on A lit?"
  inside(splitter, :control) => "Is the signal light on Splitter lit?"
  inside(splitter, :power)   => "Is the power light on Splitter lit?"
  inside(desk, :control)     => "Does Desk show that it's sending, with blackout off?"
  inside(distro, :power)     => "Is the power light on Distro lit?"
  inside(mains, :power)      => "Is the power light on Mains lit?"
}
