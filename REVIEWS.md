# Reviews

## 2027-01-08, at c153085

**No bug found.** Some limits that README.md names could hurt a user, and are listed below for the owner.

### What was tried

All but the second of these were on the built page, in Chromium.

- 1,221 random calls against a separately written model, with circuits, links, missing cables, up to four faults, wrong answers and tests set aside. The suspects, their order, the evenness of each test, the count on Yes and the confirmed faults all agreed. So did 493 removals, each with its Undo, and a reload after each call.
- 40,000 generated calls with two or three faults, on the rules alone. None ended on "No test that they can make would narrow this down" while a true answer would have.
- Double clicks on Remove and Take back, a double tap, a held Enter, keys pressed behind a dialog or a menu, and dragging the plot with a mark in hand.
- Names with markup, emoji, right-to-left text and control characters, each across a reload, and counts of lamps in and out of range.
- Files that were cut short, doubled, nested, empty or not UTF-8, and one opened twice. Two tabs, and replacing a call and getting it back.
- Rigs of 360 and 1,024 lamps with every lamp marked. A change took under a second, or up to 2.2 s with 360 lamps linked on one feed.

A browser's crash, and other browsers, weren't tried.

### For the owner to decide, worst first

1. **A replaced call can be lost, though the page says that Undo will bring it back.** Open two tabs. In the first, answer a question, and press New call and Replace. The dialog says "Undo can bring them back until you leave the page." Add lamps in the second tab. Now neither tab's Undo reaches the old call. The same happens in one tab after 200 changes. README.md gives both limits, but the dialog gives neither, and doesn't say that the call is replaced in every tab.
2. **A dead socket gets a sound cable named as a confirmed fault.** Suppose that Splitter's Out 1 is dead in the opening sample. The true answers are Yes, No and No. The page names "Control cable from Splitter to Wash 1", with no doubt shown, and says to swap the cable. Nothing suggests another socket. If the caller moves the plug to Out 3 and that's entered, the cable is still named, since the old findings stay.
3. **Removing a distro that fed several things turns one fault into several.** On the washes of TICKET.md, mark Wash 1 and Wash 5 unpowered, which gives 3 suspects, and remove Distro. The page says "Several faults are needed". If the mains is off, three true answers then name two faults, "Supply at Mains" and "Power feed to Wash 5". The warning about cables does show, under the leads. This is README.md's open question.
4. **A kept call that can't be read is gone after one change.** Cut the end off the browser's saved text, and reload. The page warns, and shows the sample. New call then replaces the text without asking, Undo goes back only to the sample, and there's no way to save the text first.

### Smaller things

- In the opening sample, a splitter that's added as "Back" is named "Back 6", and a distro added as "Wash" is named "Wash 7", as if they were the next lamps. Nothing says so, beyond the new name.
- If a lamp's fuse and the control cable into it are both named, their flags overlap on the plot, and read "Fix this this". The panel is right.

## 2027-01-08, at 510e392

**No bug found.** This review looked where the one above didn't. It adds three things for the owner, and the four above still stand.

### What was tried

All of it was on the built page, in Chromium.

- 5,850 random steps in 117 calls, entered through the page's own forms, against a separately written model. They added runs of lamps, moved cables from either end, renamed, removed, changed circuits and marked, with Undo, Redo and reloads. The sockets that were offered, the runs that were refused, the saved rig, its order and both chains, plug by plug, all agreed.
- Storage that's full or blocked. The call goes on, and when it's full the page says that it couldn't be saved.
- Killing the browser. Two answers given 2 s before were lost, and ones given 70 s before were kept, as README.md says.
- A frozen tab, a tab restored by Back, and a change in another tab during the Replace dialog or a half-typed name.
- Arrow keys in the socket lists, a half-typed name followed by each kind of button, and double clicks on dialogs and menus that have a lamp under them, with a mark in hand.
- The real clipboard and a real download. That file opened again with a byte order mark, with Windows line ends and with its keys sorted, and was refused as UTF-16 or Windows-1252.
- Windows from 320 by 568 up, and as short as 390. None scrolled sideways, and the form's Add button could be reached in each.
- 512 lamps on one control chain, through 16 splitters in a row, with up to 631 suspects or every lamp marked. The slowest answer took 1.7 s.

Other browsers and a screen reader weren't tried.

### For the owner to decide, worst first

1. **With several faults, the page can say that no test would help when one would.** In a new call, add 3 lamps called Spot at 2 per feed. Mark Spot 2 unpowered and Spot 3 unresponsive, and switch the tester off. Press "They can't test that" for Spot 1's display, and answer Yes for Desk. The page says "No test that they can make would narrow this down. Mark more lamps, or try swapping the suspects one at a time." But "Does Spot 1 follow the desk?" is available, and Yes takes 7 suspects down to 5. README.md allows leaving it out, since either lead could spoil it, but the page's sentence says more than that. The review above met no such case.
2. **A command called "Mark unresponsive" can take that mark off.** In the opening sample, press `/` and run "Mark unresponsive". Wash 4's finding goes, and 8 suspects become 9. The keys 1, 2 and 3 do the same, so marking a chain with `1` and `]` unmarks any device that an answer had marked already. The plot's button of the same name keeps the mark. The code means to do this, but neither the label nor README.md says so.
3. **Mending one fault can unconfirm another.** In the opening sample, mark Wash 2 unpowered, and answer No, Yes, Yes and No. Two faults are named. Press Mended for "Control cable from Wash 2 to Wash 3". "Power cable from Wash distro to Wash 2" is then one of 3 suspects, and the caller is asked to put a tester on Wash distro. The unresponsive marks that went had also shown that the distro has power. README.md says that such marks go, but not that a named fault can go with them.

### A smaller thing

- In "A circuit has tripped", answer Yes. Then press Down and Up in Distro's list of Circuits. It has 4 again, but the answer is gone without a word. README.md gives the rule.
