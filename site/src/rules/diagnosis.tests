import ./findings { Reading }
import ./routes { cable, inside }
import ./small_rig { a, b, c, d, desk, distro, mains, splitter }

fn verdict(found: [Finding]) -> Verdict { diagnose(small_rig.build(), found) }

test "there's no fault until something is reported dead" {
  expect verdict([]) == :no_fault
  expect verdict([:mark(a, :working)]) == :no_fault
}

test "two deaf lamps after a working one point at the cable between" {
  expect verdict([:mark(a, :working), :mark(b, :unresponsive), :mark(c, :unresponsive)])
    == :one_fault([cable(b, :control)])
}

test "a deaf lamp that passes the signal on is itself at fault" {
  expect verdict([:mark(b, :unresponsive), :mark(c, :working)]) == :one_fault([inside(b, :control)])
}

test "deaf lamps on two branches make the splitter's power a suspect" {
  expect verdict([:mark(a, :unresponsive), :mark(d, :unresponsive)]) == :one_fault([
    inside(desk, :control),
    cable(splitter, :power),
    inside(splitter, :power),
    cable(splitter, :control),
    inside(splitter, :control),
  ])
}

test "a test of a cable keeps the suspects on one side of it" {
  dark: List<Finding> = [:mark(a, :unpowered), :mark(d, :unpowered)]
  at = cable(distro, :power)
  expect verdict(dark + [:tested(Reading { at, is_live: true })])
    == :one_fault([inside(distro, :power)])
  expect verdict(dark + [:tested(Reading { at, is_live: false })])
    == :one_fault([inside(mains, :power), at])
}

test "a dark lamp doesn't explain a deaf one after it" {
  expect verdict([:mark(a, :unpowered), :mark(b, :unresponsive)]) == :several_faults
}
