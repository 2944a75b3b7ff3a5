# Reviews

## 2027-01-08, at c153085

**No bug found.** Some limits that README.md names could hurt a user, and are listed below for the owner.

### What was tried

All but the second of these were on the built page, in Chromium.

- 1,221 random calls against a separately written model, with circuits, links, missing cables, up to four faults, wrong answers and tests set aside. The suspects, their order, the evenness of each test, the count on Yes and the confirmed faults all agreed. So did 493 removals, each with its Undo, and a reload after each call.
- 40,000 generated calls with two or three faults, on the rules alone. None ended on "No test that they can make would narrow this down" while a true answer would have.
- Double clicks on Remove and Take back, a double tap, a held Enter, keys pressed behind a dialog or a menu, and dragging the plot with a mark in hand.
- Names with markup, emoji, right-to-left text and control characters, each across a reload, and counts of lamps in and out of range.
- Files that were cut short, doubled, nested, empty or not UTF-8, and one opened twice. Two tabs, and replacing a call and getting it back.
- Rigs of 360 and 1,024 lamps with every lamp marked. A change took under a second, or up to 2.2 s with 360 lamps linked on one feed.

A browser's crash, and other browsers, weren't tried.

### For the owner to decide, worst first

1. **A replaced call can be lost, though the page says that Undo will bring it back.** Open two tabs. In the first, answer a question, and press New call and Replace. The dialog says "Undo can bring them back until you leave the page." Add lamps in the second tab. Now neither tab's Undo reaches the old call. The same happens in one tab after 200 changes. README.md gives both limits, but the dialog gives neither, and doesn't say that the call is replaced in every tab.
2. **A dead socket gets a sound cable named as a confirmed fault.** Suppose that Splitter's Out 1 is dead in the opening sample. The true answers are Yes, No and No. The page names "Control cable from Splitter to Wash 1", with no doubt shown, and says to swap the cable. Nothing suggests another socket. If the caller moves the plug to Out 3 and that's entered, the cable is still named, since the old findings stay.
3. **Removing a distro that fed several things turns one fault into several.** On the washes of TICKET.md, mark Wash 1 and Wash 5 unpowered, which gives 3 suspects, and remove Distro. The page says "Several faults are needed". If the mains is off, three true answers then name two faults, "Supply at Mains" and "Power feed to Wash 5". The warning about cables does show, under the leads. This is README.md's open question.
4. **A kept call that can't be read is gone after one change.** Cut the end off the browser's saved text, and reload. The page warns, and shows the sample. New call then replaces the text without asking, Undo goes back only to the sample, and there's no way to save the text first.

### Smaller things

- In the opening sample, a splitter that's added as "Back" is named "Back 6", and a distro added as "Wash" is named "Wash 7", as if they were the next lamps. Nothing says so, beyond the new name.
- If a lamp's fuse and the control cable into it are both named, their flags overlap on the plot, and read "Fix this this". The panel is right.
