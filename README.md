# Trace the Lighting Cable

A page for support staff whose calls begin with half the stage going dark. It follows a rig's power and control cables, narrows down which connection explains the dead lamps, and says what to ask the caller next. It's written in Stet, whose pages are experimental, and has been tried only in Chromium. There's no server.

    stet run --watch    # serves it, and prints the address. It needs Node 22.15 or later.
    stet test
    stet prove

## Using it

It opens on a sample call. Answer three questions with Yes or No, and eight suspects become one.

1. **Enter the rig.** Press New call, and then Add to the rig for each splitter, distro and run of lamps. They take the first free sockets, and the plot lays itself out, with every name whole. Lamps per feed links each group's power from lamp to lamp, and only its first lamp takes a socket. Power can come from the mains, a distro, one of its circuits or a lamp's Link. Edit its sockets moves a cable, changes a distro's circuits, or renames a device, or removes it and closes the gap.
2. **Trace.** Click a device to center it, and its chains appear under the plot, plug by plug. Click along them to follow them, or on a cable or a circuit to record a test. A rig that's too large to read whole, from about six rows of lamps, opens zoomed in on its centered device. The plot does the same when a change makes the rig that large, and shows it whole again when one makes it small. A zoomed plot pans, at the same zoom, to a device that's centered or takes the keyboard's focus while any of it is out of view. A click on a device in the plot never moves it, though a double click zooms.
3. **Mark** lamps and splitters as working, unresponsive or unpowered. The keys 1, 2 and 3, their commands and a click on the plot only ever give a mark. If the device has it already, nothing changes, and there's no step to undo. The buttons beside the centered device's name also take a mark off.
4. **Ask the suggested question.** If the caller has no cable tester, or can't reach something, say so and the page picks another. When one suspect is left, the page may ask one more question to confirm it. Then fix it, press Mended, and look again. On a phone, the headline and the question are above the plot, and the lists of suspects and leads are under it.

The call is kept in the browser, and Undo goes back up to 200 changes. It can be saved as a file, or copied as notes for a ticket. After the findings, those say whether the caller lacks a tester, what can't be tested, and whether any cables aren't entered. `/` finds a device by name, and lists the keys.

All tabs share one call, so New call replaces it in every tab, and a change in one empties the others' Undo. The dialog that asks before a call is replaced gives those limits. A browser's crash may lose the last minute, and a reload loses a name that's half typed.

## How it thinks a rig works

- A *connection* is a cable with its two plugs, a circuit's breaker, or what's behind a socket: a fuse, a breaker, a receiver, the desk's output or the mains supply. Each can break, and each can be tested, a cable with a tester and the others by looking at the device. A broken one is simply dead, so flicker and missing terminators aren't modeled.
- A distro has 1, 2, 3, 4, 6 or 12 *circuits*, which share its twelve sockets evenly, in order. With more than one, each has a breaker after the main one, and a light that's dark whenever the circuit is dead. The distro's power light tells of the main breaker alone.
- The sockets of a circuit fail together, and so do those of a device that has no circuits. So one dead port, Thru or Link is blamed on the cable in it. The remedy for every entered cable, confirmed or not, ends by naming its socket, and says to try another if a good cable doesn't help.
- Moving a cable corrects the entry, so findings stay, and are read against the new cabling. So does changing a distro's number of circuits, but the tests of its circuits go, as do their entries under "Can't be tested".
- Removing a lamp, a splitter or a distro *closes the gap*, for control and power separately. What it fed on a line is plugged into the socket that it was fed from, and so is on that socket's circuit. If it fed several things, only the one in its lowest-numbered socket is. If it fed nothing, the socket is left empty. Setting a socket to Nothing joins nothing.
- Whatever else a removed device fed is left with no cable entered. That's everything on a line if its own input had no cable entered, or if it's a desk or the mains. Nothing is moved to another free socket, since the advice would then rest on cables that nobody reported. The device's own findings go, as do its entries under "Can't be tested". All others stay, and are read against the new cabling. One Undo brings it all back.
- A *test* is a yes-or-no question about one connection. It's *available* unless it's been set aside, or needs a tester that the caller hasn't got.
- A lamp passes the control signal on even when it has no power. A splitter doesn't, so a power fault can show up as unresponsive lamps.
- A lamp's *Link* passes on the power that reaches its plug, even if its fuse has blown. It can feed any power input that isn't further up its own power chain, whichever way the control runs.
- An input with no cable entered is taken to have a feed of its own, and the page warns of that.
- When several faults are needed, the symptoms are sorted into *leads* that could each have one cause. These are one way to explain the findings, and not always the one with the fewest faults. The test then splits one lead's suspects, and is chosen among those that the other leads' faults couldn't spoil. If there's nothing to ask, the page says that no test is sure to split a lead, since marking more lamps may still help.
- Suspects are listed in the order that their devices were added, with power before control, and a cable before what's behind it. A lead's are too.
- A symptom that could be from either of two leads joins one that already explains it, if there is one so far, and otherwise the first that could. It's no evidence against either, so the connections that only such symptoms rule out are listed under the lead as *rivals*. They're split and counted along with its suspects, and no fault is named in a lead that has any.
- An answer can move a symptom to another lead. If that would change what's left of the lead being tested, the button says "regroups the leads" in place of a count.
- A *last suspect* is alone, or alone in a lead with no rivals. It's *confirmed* when a finding says that this very connection is dead: a test of it, or its own device marked unpowered (for a fuse) or unresponsive (for a receiver). It's then *named*, with "Fix this", a remedy and Mended.
- Until then it's only a suspect, and its question is asked under "Confirm it". If that test isn't available, it's named with "Not confirmed" beside it, in the panel, on the plot and in the notes.
- Mended clears the trouble that its fault explains, as one step to undo. An unresponsive device has power, so that mark becomes "The display on Wash 4 is lit", or "The power light on Splitter is lit", and the device is then unmarked. That's an ordinary finding, which a new mark replaces.
- Questions that split suspects come first, and then the leads are confirmed in their order. They're numbered afresh after each finding, with the narrowest symptom first, so a lead's number can change.
- If findings contradict each other, as when a dead cable feeds a working lamp, the page says that several faults are needed, and adds that one comes and goes or something was entered wrongly. The panel and the notes name the newest finding that shows the dead connection live.

## The rules, and what's proved

The rules are in site/src/rules, but for one about wording. Those in the next four lists are proved, for any rig and any findings, within these limits:

- They're about the rig as it's entered, and as this page thinks a rig works. **A single dead socket isn't a fault that it knows, so a sound cable in one can be named, and even confirmed.** So can an input with no cable entered, when the fault is further up.
- They don't cover what the page draws, or which rule a button uses. That's only tested.
- They take the kinds of device and their sockets from devices.stet.
- They say what an answer is, if one comes. Only finding what a connection depends on is proved never to panic.

The cabling:

- **Each socket holds at most one plug.** A cable joins two real sockets, both for power or both for control, and a new plug never pushes out an old one (rig.stet).
- **No rig has a loop.** A cable between two empty sockets that fit is refused only if it would close one (rig.stet, loops.stet).
- **A chain follows the cables.** It starts at the desk, the mains or a cable that isn't entered, and passes through the device. It goes on from lamp to lamp, by Thru or by Link, as far as it can. It lists no plug twice, and always ends (routes.stet).
- **Adding or renaming devices leaves the other devices and their cables in place** (batches.stet, rig.stet). That the right devices and cables are added is only tested.
- **Removing a device closes the gap,** and moves no cable that wasn't plugged into it. Removing a lamp cuts nothing off on a line where its own cable was entered. If a splitter or a distro fed several things, only the one in its lowest-numbered socket is joined up (rig.stet).

What goes dead, and what's kept:

- **A connection is dead just when it's broken, or something that feeds it is dead.** A control fault never leaves anything unpowered, and an unpowered splitter silences what it feeds (behavior.stet).
- **A lamp's blown fuse affects no other device,** and nor does its power cable while its Link is empty (behavior.stet).
- **A circuit's breaker cuts power only to what that circuit feeds,** directly or onward (behavior.stet).
- **Findings are kept,** apart from these (calls.stet):
  - A new mark replaces what was seen by looking at that device, but never a test of its cables. A new test replaces a test of the same connection.
  - Taking a finding back removes that one.
  - Mended removes the reports of trouble with things that the fault would put out. An unresponsive mark among them leaves a lit display or power light in its place, unless that finding is there already.
  - Removing a device removes its own findings, and changing a distro's number of circuits removes the tests of those circuits. Their entries under "Can't be tested" go too.
- **Mended never forgets that something was found live,** and takes nothing else to be live (calls.stet).

Suspects and leads:

- **A single suspect explains every observation, or several faults are needed.** Once something is reported dead, the suspects are exactly the connections that would explain every finding alone, each listed once. The page says "several faults" only when there's none (diagnosis.stet).
- **With several faults, every symptom is in a lead.** A lead's suspects are exactly the connections that would explain all its symptoms and put out nothing that was found live. None is listed twice, or in two leads (leads.stet).
- **One suspect from each lead would together explain every finding,** whichever are picked (leads.stet). The leads may not be the fewest, or the true ones.
- **A lead has no suspects only if a finding contradicts its symptom.** The finding that's given is the newest to show the dead connection live (answers.stet, leads.stet).
- **Only a last suspect is named.** It's confirmed just when a finding says that this very connection is dead. It's named as "Not confirmed" just when none does and its test isn't available (advice.stet).
- **A confirmed fault really is broken,** however many other connections are too, if the cabling is right and every finding is still true (answers.stet).
- **No other single connection could take a named fault's place,** even with every suspect of the other leads broken (diagnosis.stet, answers.stet). Two could, so one that's "Not confirmed" may be sound.

The questions:

- **While one fault is enough, the suggested test splits the suspects as evenly as any available test.** It's itself available, and one is suggested whenever an available test would split them (advice.stet, next_test.stet).
- **Yes or No to that test leaves exactly the suspects that its button counted,** and they're fewer than before (answers.stet).
- **With several faults, the test splits one lead's suspects and rivals.** It's the most even of the available tests that no suspect of another lead could spoil. One is suggested whenever such a test would split a lead (advice.stet).
- **The sentence "No test that they can make would narrow this down" is chosen only when no available test tells two suspects apart** (wording.stet).
- **A last suspect that isn't named yet is asked about,** once no test would split a lead, and in the leads' order (advice.stet).
- **The questions come to an end, and none is asked twice,** even if the answers are wrong. Each is about a connection that the findings haven't settled. Either answer settles it, and unsettles no other. Other changes, such as Undo or Mended, can bring a question back (progress.stet).

These are checked as the page runs:

- A saved call or a file is refused if it has a loop, two plugs in one socket, a bad name, an impossible number of circuits, or a finding about something that isn't there, such as a circuit. The page says that it couldn't be read.
- Before each save, the page reads what's saved. If another tab has changed that unnoticed, it shows the newer call, and says that the change wasn't made.
- With several faults, each answer to a splitting question is tried before its button is drawn. The button counts suspects only if a lead would be left with exactly those.

These are only tested, the first five on generated rigs, with circuits and links:

- If the caller can make every test, following the questions ends at a hidden fault. With up to three, it ends at faults that explain every finding. An answer never turns several faults into one. No confirms a last suspect, and Yes rules it out. The caller is a separate model that pushes power and signal forward from the sources.
- If one socket is dead, the questions end at the cable in it, whose remedy names that socket.
- If the findings are true and the questions are over, mending one confirmed fault leaves the others confirmed.
- After any mix of marks, wrong answers, repairs and recabling, a call reads back as it was saved, and its notes list its suspects, with "Not confirmed" where that's due.
- The order of the suspects, which sockets a run of lamps takes, and that a link is drawn clear of the places for names and of control cables. It may cross other power cables.
- A call that was saved before there were circuits and links has the same suspects and question. The test has twelve such calls.
- A key or a command that marks a device leaves it with that mark, whichever it had. Undo brings a replaced call back for as long as the dialog says.
- One Undo after a removal brings back the device, every cable and every finding, in their order.
- Which sockets are offered, and all that the page draws, words and saves. That includes showing "Not confirmed", panning and zooming, and keeping names clear of each other, which is tried with 24 wide letters or emoji.

## The code

site/src/session.stet holds the open call, plot/ lays out and draws the rig, views/ has the panels, and wording.stet has the sentences. With 360 lamps an answer took about a tenth of a second, or a quarter if they were all linked on one feed.

It uses Stet's look, icons, dialog, menus, tabs, toasts, tooltips, shortcuts, uploads, zoomable and undo. It leaves out:

- data_table, since the suspects and findings are lists of sentences, with no columns.
- tree_view, since a lamp is in two trees at once, and the cables matter as much as the devices.
- combobox, since a socket's select offers only empty sockets, and the shortcuts palette finds devices.
- panes, since the panels have to become one scrolling column on a phone.
