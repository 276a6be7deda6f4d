# Reviews

## 2027-01-08, of 707a67a

### What was tried

All of it was on the built page, in Chromium.

- **Jobs.** The spoiled seal ticket's seven cases were right. 1,558 generated jobs on 1 to 4 parts,
  with nesting, stacks, hidden parts and seals, were read off the page and compared with a model
  written for this review. The counts, the holders' order, the tools, the purchases and putting it
  back all agreed, apart from two cases of bug 2.
- **Editing.** Blank, fractional and huge numbers, odd names, and leaving a field half typed.
- **Files and storage.** Empty, repeated and oddly encoded files, opening one and undoing that, two
  tabs, a full storage, and a saved machine that can't be read.
- **Size and screens.** Printing to PDF, a phone's size, and turning a tablet 24 times. On machines of
  499 parts, with 499 steps, printing took under 5 s, and everything else 2 s or less.

### Bugs, worst first

**1. Undoing the opening of a file turns an entry into another part, without a word.**

- *Input.* In Your own, choose My machine. In Edit, add a part, name it Pulley, and download the
  machine. Restore the original, add a part, name it Gear, and give it the size "18 teeth". Leave
  both parts' shapes alone. Open the file, and agree to replace. Add the Pulley to the job, and Undo.
- *Right.* The Pulley leaves the job, with a message. README.md, like the ticket that it comes from,
  says that an entry "never turns into another part". Its later line, that an entry is dropped for
  "both another name and other shapes", falls short of that.
- *Seen.* There's no message. The list has the Gear, the step is "Remove Gear", and the page says to
  buy "1 × Gear 18 teeth".

**2. A spoiled seal stays on though the job frees it, if another copy of it has an earlier step.**

- *Input.* On the hub, set the Left end cap's quantity to 2. Add the Cap in Left end cap 2 to the job.
  The steps are that Cap and its O-ring. Now add the O-ring in Left end cap 1 too.
- *Right.* Both O-rings come off. The ticket says that a seal's own step "counts the spoiled copies
  too", and README.md that a held seal "comes off straight after the step that frees it". Adding a
  part in one cap shouldn't shorten the job in the other.
- *Seen.* The steps are Left end cap 1, its O-ring, and the Cap in 2, which says "This job can't take
  off the old O-ring (the one in Left end cap 2)". Two O-rings are bought, and one comes off.
- *Also seen* with a gasket under a lid that comes off a part at a time, and with two seals that seal
  each other. The owner may have to say which rule gives way, since a place has one step, that step
  stays where it is, and a hidden seal has to wait.

**3. Ctrl+Z with nothing to undo takes away the rescue of a machine that can't be read.**

- *Input.* Put `{"designs":{"own":{"items":{}}}}` in the local storage under `machines`, and reload.
  The warning shows, and Undo is disabled. Press Ctrl+Z, or Ctrl+Shift+Z.
- *Right.* Nothing happens. README.md says that it's a change that ends the warning, and that the
  download then moves to the More menu.
- *Seen.* The warning goes, and More has no download, even after a real edit. The lists look lost.
  They aren't, and a reload offers them again, but nothing says so.

**4. A file that isn't UTF-8 is called empty.**

- *Input.* Save site/src/samples/downloaded/pump.json as Windows-1252, as an editor may when a machine
  is mended by hand, and open it. A file in UTF-16 does the same.
- *Right.* It opens, or the page says that it can't read the text. README.md says that the page "says
  what's wrong with it".
- *Seen.* "That file isn't a machine. must be JSON, but is empty".

### For the owner to decide

Each of these looks deliberate, and was seen. Each could hurt a user.

1. **Should a job take off what holds a seal that it spoils?** In the pump's Terminal box, add a
   fastener that fastens the Lid gasket, and choose the Lid. A step warns that the old gasket stays on,
   but putting it back still says "Fit a new Lid gasket with it". The Wrench that this takes isn't
   among the tools, which is the ticket's own complaint.
2. **Should that warning's advice keep the chosen part?** It says "Add it to the job too". Find the
   Lid gasket and add it, and the job is the gasket's alone, since the Lid was only chosen. The Lid
   leaves the list to buy, and goes back with "It isn't new".
3. **Should a job buy a seal that's spoiled by taking off another?** In the Terminal box, add a seal
   that seals the Lid gasket, and choose the Lid. Nothing holds the gasket, but the job "can't take
   off" the old one. Whoever fits the new one spoils a seal that they weren't told to buy.
4. **May an edit erase a machine that can't be read?** With the storage full, renaming a part of the
   pump erased the only copy of an unreadable Your own, with no message. The warning had promised
   that "the download moves to More". Only README.md says that this takes room.
5. **Should deleting a part warn of the subassembly that it was in?** Delete the pump's Volute, and
   the page says just "Volute was deleted". The Impeller's job then lifts off the Casing with all six
   Casing bolts in, and buys no Casing gasket.
6. **Should the address of a one-part job say when the part is missing?** An address for a part that
   the sender added, such as `?part=motor/rotor/spacer`, silently gives the job of buying and
   replacing the whole Rotor. A list's address does say what it dropped.
7. **Should a single-use subassembly bring its parts with it?** If a file has one that's lifted out for
   its Gear, then the page buys both, and has the new Gear fitted and then a new subassembly.
8. **Should a step say where its part is, when two have one name?** On the hub, choose a Cap and Add
   every use. Steps 1 and 4 are both "Remove Cap", and 2 and 5 both "Remove O-ring". Only the picture
   says which end.

## 2027-01-08, a second look, of 10b949f

The code is as it was for the review above, so its bugs and questions stand, and aren't repeated.

### What was tried

All of it was on the built page, in Chromium, mostly with real clicks and keys.

- **The picture.** All 111 parts and subassemblies of the pump, hub and fan were chosen, and the
  canvas was read there and at each of their 709 removal steps. Each is centered, and each step shows
  its part, apart from the Base bolts in question 3. Also a lost WebGL context, no WebGL, empty
  assemblies, and a phone on its side.
- **What's on paper.** The text was read back from PDFs, made both by the page's Print button and by
  the browser. That took in jobs, All parts, Edit, dark mode and a collapsed pane.
- **Addresses.** 15 odd ids, such as `a&b` and `%2F`, came back whole, chosen or listed. An address was
  also opened on another machine, which gave bug 1.
- **The editor by keyboard,** with tools and ties that were half typed, repeated or had commas. Also
  the limit on depth, keys behind a dialog, and a blocked storage, which the page does warn of.
- **770 random actions,** in 22 runs. Nothing panicked. After each run, the address gave the same job in
  a new tab, undoing it all gave the original, and redoing it all gave the edited machine.
- **Other kinds of size,** with software graphics and three browsers at once: 249 spoiled seals, a
  stack of 99 valves, 11,000 ties, and 900 shapes. Nothing took over 20 s, except opening an unlikely
  chain of 497 seals that block each other, at 44 s.

### Bugs, worst first

**1. An entry in an address turns into another part, if it began as one of the page's own.**

- *Input.* In Your own, rename the Wheel to Chuck, make its shape a Cone, and add it to the job.
  Bookmark the address, which ends in `job=0%2Fwheel`. Restore the original to begin another machine,
  rename its Wheel to Pulley, and make that a Ring. Open the bookmark.
- *Right.* The entry is dropped with a message, as it was when the original was restored. README.md
  says that an entry "never turns into another part", and its ticket says so of addresses too. This
  part has both another name and other shapes. Every machine that's built in the editor begins with
  the same three parts, so renaming them is a likely start.
- *Seen.* There's no message. The list has the Pulley, and the page says to buy "1 × Pulley". With
  nothing saved, as in a friend's browser, the Chuck's address buys "1 × Wheel". Unlike bug 1 above,
  this takes no Undo and no file, and the shapes differ.

**2. The Print button prints only 20 rows of a long All parts.**

- *Input.* Open a file with 120 kinds of part, one of each. Go to All parts, and click Print.
- *Right.* All 120 rows. README.md offers to print All parts, and allows 500 parts. Printing the same
  page from the browser, and not by the button, gives all 120.
- *Seen.* Seven sheets. The first two have 20 parts and then "[… +100]", and the other five have only
  the column headings. With 100 kinds it's 20 rows too, and with 70 it's all of them. This was seen by
  saving to PDF with `--kiosk-printing`. DevTools' `Page.printToPDF` doesn't show it.

**3. Typing in "Add a part that's already used…" adds the wrong part, and renames it everywhere.**

- *Input.* On the pump, choose the Base, and Edit. Tab to that list, and without opening it, type
  "Circlip" and press Enter.
- *Right.* The Base gains a Circlip, and nothing else changes. Typing is the usual way to pick from
  such a list by keyboard.
- *Seen.* The "C" adds a whole second Casing to the Base, and the other letters go into its name. The
  pump's own Casing is renamed with it, so the Impeller's job says "Lift off Casingirclip whole", and
  All parts has 2 Volutes. It's saved, with no message. "Hex bolt" likewise makes all seven
  "Hex boltex bolt". One press of the Down arrow adds the first part in the list, and leaves the list.

**4. A tool with a comma in its name becomes two tools, and one may be the wrong size.**

- *Input.* In Your own, edit the Wheel. Type "2,5 mm hex key" in Tools, and press Enter.
- *Right.* One tool of that name. Much of the world writes 2.5 that way, and neither the page nor
  README.md says that a comma ends a tool. A part's name may have one.
- *Seen.* The job's tools gain "2" and "5 mm hex key", so the volunteer packs a 5 mm key.
  "Hex key, 5 mm" gives "Hex key" and "5 mm".

### For the owner to decide

Each of these may be deliberate, and was seen.

1. **Should an edit to one machine take away Undo for the others?** Delete a part of Your own, and
   then rename a part of the fan in a second tab. The first tab's Undo is disabled, so the part can't
   be brought back, though nothing else touched that machine. README.md says only that changes "can be
   undone".
2. **Should a printed job carry the warning that it may be too short?** Delete the hub's Spacer sleeve,
   and print the Inner bearing's job while the warning shows. The sheet has one step, with the hub
   still closed, and no warning. Whoever is handed it can't know.
3. **Should the walk turn to a part that's out of sight?** On the pump, choose the Base, and walk
   through it. At "Undo 2 × Base bolt" the key says "Coming off now", but no bolt can be seen until the
   picture is turned, since they're under the Base. The Pedestal's job is the same.
