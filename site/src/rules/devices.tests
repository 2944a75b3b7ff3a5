// The first letter of the line that each output socket carries, in the order of their numbers.
fn sockets(kind: Kind) -> Text {
  List.filled_by(kind.outlets(), index => kind.carries(index + 1).label.first_bytes(1)).join("")
}

// Saved calls name sockets by number, so these can't change.
test sockets {
  :lamp     => "CP"
  :splitter => "CCCCCCCC"
  :desk     => "CCCC"
  :distro   => "PPPPPPPPPPPP"
  :mains    => "PPPPPP"
}
