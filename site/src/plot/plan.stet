// The layout of the open call's rig, which all the parts of the plot share.
import ../session
import ./layout

pub live current = layout.arrange(session.rig)
