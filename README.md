# Trace the Lighting Cable

This page is for support staff whose calls begin with half the stage going dark. You enter the caller's *rig*, which is their lamps and all that feeds them, and mark which lamps work. The page lists the *suspects*, which are the cables, fuses and other parts that could be to blame. It then tells you what to ask the caller, until one is left.

Each lamp needs two things. Its control signal starts at the *desk*, and passes from lamp to lamp by their *Thru* sockets. A *splitter* copies it to several such chains. Its power starts at the *mains*, and a *distro* shares that among twelve sockets. A lamp's *Link* socket can pass power on.

## Run it

The page is written in Stet, whose pages are experimental. It has no server of its own. Running it needs Node 22.15 or later.

    stet run --watch    # Serves the page, and prints its address.
    stet test           # Runs the tests, some of them in Chromium.
    stet prove          # Checks the proofs.

## Try a call

The page first opens on "The washes have stopped answering", which is also under Sample calls. The six Front lamps work, but Wash 4, 5 and 6 ignore the desk. The page says "8 suspects".

| The page asks | Press | It then says |
|-|-|-|
| Is the signal light on Splitter lit? | Yes | 4 suspects |
| Put a tester on the control plug going into Wash 2. Is there a signal? | Yes | 2 suspects |
| Put a tester on the control plug going into Wash 3. Is there a signal? | No | One suspect left |

It names "Control cable from Wash 2 to Wash 3", and gives a remedy that begins "Push both plugs home." Press Mended, and it says "Nothing is reported dead".

## Work your own call

1. **Enter the rig.** Press New call, and then Add to the rig for each splitter, distro and run of lamps. Click a device and choose Edit its sockets to recable, rename or remove it, or to change its circuits.
2. **Trace.** Click a device to *center* it. Its control and power chains appear under the drawing, which is called the *plot*. Click along them to follow them, or on a cable or a circuit to record a test.
3. **Mark** lamps and splitters as working, unresponsive (it has power, but ignores the desk) or unpowered. Each mark and each test's result is a *finding*, and one that reports trouble is a *symptom*.
4. **Ask the suggested question.** If the caller has no cable tester, or can't reach something, say so, and the page picks another. If no single fault explains the findings, it sorts the symptoms into *leads*, which could each have one cause.
5. **Fix the fault that's named,** press Mended, and look again.

You can save the call as a file, or copy it as notes for a ticket. The key `/` finds a device by name, and lists the other keys.

## What's proved, and what's only tested

These are proved, for any rig and any findings:

- Each socket holds at most one plug, and no rig has a loop.
- Each suspect explains every finding, or else the page says that several faults are needed.
- While one fault is enough, the suggested test splits the suspects as evenly as any that the caller can make.
- The questions come to an end.
- A fault that a finding confirms really is broken, if the cabling and the findings are right.

The proofs are about the rig as it's entered, and as the rules below say that a rig works, which leaves out a dead socket. They take the kinds of device and their sockets from devices.stet. They say what an answer is, if one comes, and only finding what a part depends on is proved never to crash.

All that the page draws, words and saves is only tested, and so is which rule a button uses. So is that the questions lead to the true fault. For that, a separate model plays the caller on generated rigs, by pushing power and signal forward from the sources.

## The rules

Where a rule says "proved", the sentences before that are proved, in that file of site/src/rules. The rest are only tested, though the page also checks some as it runs.

### Cabling

- Each socket holds at most one plug. A cable joins two real sockets, both for power or both for control, and a new plug never pushes out an old one (proved: rig.stet).
- No rig has a loop, and a cable between two empty sockets that fit is refused only if it would close one (proved: rig.stet). So a Link can feed any power input that isn't further up its own power chain, whichever way the control runs.
- A chain starts at the desk, the mains or a cable that isn't entered, and follows the cables through its device. It goes on from lamp to lamp as far as it can, lists no plug twice, and always ends (proved: routes.stet).
- A distro has 1, 2, 3, 4, 6 or 12 *circuits*, which share its sockets evenly, in order. With more than one, each has a breaker after the main one, and a light that's dark whenever the circuit is dead. The distro's power light tells of the main breaker alone.
- New devices take the first free sockets. Power can come from the mains, a distro, one of its circuits or a Link. Lamps per feed links each group's power from lamp to lamp, and only its first lamp takes a socket.
- Adding or renaming devices leaves the other devices and their cables in place (proved: batches.stet, rig.stet).
- Moving a cable, removing a device or changing a distro's circuits corrects the entry, so the findings that stay are read against the new cabling. Setting a socket to Nothing joins nothing.
- Removing a device closes the gap, for control and power separately. What it fed from its lowest-numbered socket in use takes the socket that fed it, if one was entered. Whatever else it fed is left with no cable entered, and no other cable moves. So removing a lamp cuts nothing off where its own cable was entered (proved: rig.stet). Removing a desk or the mains joins nothing. A moved cable is on its new socket's circuit. Other free sockets aren't used, since nobody reported such cables. One Undo brings it all back, in its order.

### What goes dead

- A *connection* is a cable with its two plugs, a circuit's breaker, or what's behind a socket: a fuse, a breaker, a receiver, the desk's output or the mains supply. A broken one is simply dead, so flicker and missing terminators aren't modeled.
- A connection is dead just when it's broken, or something that feeds it is dead. A control fault never leaves anything unpowered (proved: behavior.stet).
- A lamp passes on the signal and the power that reach its plugs, even when it's dead. So its fuse affects no other device, and nor does its power cable while its Link is empty. An unpowered splitter silences what it feeds (proved: behavior.stet).
- A circuit's breaker cuts power only to what that circuit feeds, directly or onward (proved: behavior.stet).
- An input with no cable entered is taken to have a feed of its own, and the page warns of that. So it can be named, and even confirmed, when the fault is further up.
- A single dead socket isn't a fault that the page knows, since the sockets of a circuit, or of a device that has no circuits, fail together. The questions end at the cable in that socket, so a sound cable can be named, and even confirmed. That's why every entered cable's remedy ends by naming its socket, and says to try another. If the plug is moved and that's entered, the cable stays named until Mended is pressed.

### Findings

- The keys 1, 2 and 3, their commands and a click on the plot only ever give a mark. If the device has it already, nothing changes, and there's no step to undo. The buttons beside the centered device's name also take a mark off.
- A new mark replaces what was seen by looking at that device, but never a test of its cables. A new test replaces a test of the same connection. Taking a finding back removes just that one (proved: calls.stet). Clear all removes every finding.
- Removing a device removes its own findings, and changing a distro's number of circuits removes the tests of those circuits. Their entries under "Can't be tested" go too, and all others stay (proved: calls.stet).
- Mended removes the reports of trouble with what its fault would put out. An unresponsive device has power, so its mark gives way to a lit display or power light, unless that finding is there already. Mended never forgets that something was found live, and takes nothing else to be live (proved: calls.stet). What it leaves is an ordinary finding, such as "The display on Wash 4 is lit". It's one step to undo. If the findings are true and the questions are over, the other faults stay confirmed.

### Suspects and leads

- Once something is reported dead, the suspects are exactly the connections that would explain every finding alone, each listed once. Several faults are needed only when there's none (proved: diagnosis.stet).
- With several faults, every symptom is in a lead. A lead's suspects are exactly the connections that would explain all its symptoms and put out nothing that was found live. None is listed twice, or in two leads. Any one suspect from each lead would together explain every finding (proved: leads.stet). The leads may not be the fewest, or the true ones.
- Suspects are listed in the order that their devices were added, with power before control, and a cable before what's behind it. Leads are numbered afresh after each finding, with the narrowest symptom first.
- A symptom that could be from either of two leads joins one that already explains it, if there is one so far, and otherwise the first that could. It's no evidence against either, so the connections that only such symptoms rule out are listed as the lead's *rivals*. They're split and counted along with its suspects.
- A lead has no suspects only if a finding contradicts its symptom, and the one that's given is the newest to show the dead connection live (proved: answers.stet, leads.stet). The panel and the notes name it. The page says that several faults are needed, and that one comes and goes or something was entered wrongly.

### Questions

- A *test* is a yes-or-no question about one connection. A cable needs a tester, and the others only a look at the device. A test is *available* unless it's been set aside, or needs a tester that the caller hasn't got.
- While one fault is enough, the suggested test is available, and splits the suspects as evenly as any that is. One is suggested whenever an available test would split them. Either answer leaves exactly the suspects that its button counted, and they're fewer than before (proved: advice.stet, answers.stet).
- With several faults, the test splits one lead. It's the most even of the available tests that no suspect of another lead could spoil, and one is suggested whenever such a test would split a lead (proved: advice.stet).
- An answer can move a symptom to another lead. So the page checks each answer before it draws the button, and counts suspects only if a lead would be left with exactly those. Otherwise the button says "regroups the leads".
- The advice is that no test would help only when no available test tells two suspects apart (proved: answers.stet). The page words that as "No test that they can make would narrow this down". With several faults it says only that no test is sure to split a lead, since marking more lamps may still help.
- The questions come to an end, and none is asked twice, even if the answers are wrong. Each is about a connection that the findings haven't settled. Either answer settles it, and unsettles no other (proved: progress.stet). Other changes, such as Undo or Mended, can bring a question back.
- If the caller can make every test, the questions end at a hidden fault. With up to three, they end at faults that explain every finding. An answer never turns several faults into one.

### Named faults

- A *last suspect* is alone, or alone in a lead with no rivals. A *named* fault is shown with "Fix this", a remedy and Mended.
- Only a last suspect is named. It's *confirmed* just when a finding says that this very connection is dead: a test of it, or its own device marked unpowered (for a fuse) or unresponsive (for a receiver). It's named as unconfirmed just when none does and its test isn't available (proved: advice.stet). The panel, the plot and the notes then say "Not confirmed".
- Any other last suspect is asked about, once no test would split a lead, and in the leads' order (proved: advice.stet). The question is under "Confirm it". No confirms it, and Yes rules it out.
- A confirmed fault really is broken, however many others are, if the cabling is right and every finding is still true (proved: answers.stet).
- No other single connection could take a named fault's place, even with every suspect of the other leads broken (proved: diagnosis.stet, answers.stet). Two could, so one that's "Not confirmed" may be sound.

### The plot

- It lays itself out, with every name whole and clear of the others, which is tried with 24 wide letters or emoji. A cable from a Link keeps clear of names and control cables, but may cross other power cables.
- A rig that's too large to read whole, from about six rows of lamps, opens zoomed in on its centered device. The plot does the same when a change makes the rig that large, and shows it whole when one makes it small.
- A zoomed plot pans, at the same zoom, to a device that's centered or takes the keyboard's focus while any of it is out of view. A click on a device never moves the plot, though a double click zooms.
- On a phone, the headline and the question are above the plot, and the suspects and leads are under it.

### Keeping a call

- The call is kept in the browser, and reads back as it was saved after any mix of changes. One from before there were circuits and Links has the same suspects and question.
- Undo goes back up to 200 changes, until the page is left. All tabs share one call, so New call replaces it in every tab, and a change in one empties the others' Undo. The dialog that asks before a call is replaced gives those limits.
- Before each save, the page checks what's saved. If another tab has changed that unnoticed, it shows the newer call, and says that the change wasn't made.
- The page checks each saved call or file, and says so if it can't be read. It refuses a loop, two plugs in one socket, a bad name, an impossible number of circuits, a repeated entry, or an entry about something that isn't there or can't be marked. It refuses a finding that a later one would have replaced, except for a display or a splitter's power light that's lit and then dark.
- The notes list the suspects, the next test and the findings. They then say whether the caller lacks a tester, what can't be tested, and whether any cables aren't entered.

## Known limits

- The page has been tried only in Chromium, and not with a screen reader.
- A browser's crash may lose the last minute, and a reload loses a name that's half typed. If the browser's storage is full or blocked, the call goes on unsaved.
- A kept call that can't be read is replaced by the next change, and can't be saved first. A file has to be in UTF-8.
- Removing a distro that fed several things can turn one fault into several, until their cables are entered again.
- Nothing warns that a new number of circuits removes their tests, even if you only step through the list.
- A device that's added as "Wash" beside Wash 1 to 6 is named "Wash 7", even if it isn't a lamp.
- If a lamp's fuse and its control cable are both named, their flags overlap on the plot.
- With 360 lamps a change takes about a fifth of a second, or a second or two if they're all linked on one feed.

## The code

It's all in site/src. The tests of x.stet are in x.tests, so a page test goes with the view that it's about.

| Where | What's there |
|-|-|
| rules/ | The cabling is in devices, rig, loops, batches and routes, and what's known is in findings, calls and call_file. From that, advice works out what to say, with diagnosis, leads and next_test. There are only proofs in behavior, answers, progress and the _proofs files. |
| session.stet | It holds the open call, its Undo and the centered device. |
| plot/ | layout, plan and wires place things, and plot, device and pins draw them. viewport and panning follow the center, and brush says what a click does. |
| views/ | These are the panels, in which verdict holds suggestion and named_fault, and centered holds chains and sockets. toolbar holds add_dialog, handover and keys. |
| wording.stet, report.stet, samples.stet | They have the sentences, the notes and the sample calls. |
| steps.tests, rules/small_rig.tests | They have the helpers of the page tests and of the rules' tests. |
| any_changes.tests, old_calls.tests | One makes every kind of change in any order, and the other opens twelve old calls. |

The page uses Stet's look, icons, dialog, menus, tabs, toasts, tooltips, shortcuts, uploads, zoomable and undo. It leaves out:

- data_table, since the suspects and findings are lists of sentences, with no columns.
- tree_view, since a lamp is in two trees at once, and the cables matter as much as the devices.
- combobox, since a socket's select offers only empty sockets, and the shortcuts palette finds devices.
- panes, since the panels have to become one scrolling column on a phone.
