# Reviews

## 2027-01-08, of 707a67a

### What was tried

All of it was on the built page, in Chromium.

- **Jobs.** The spoiled seal ticket's seven cases were right. 1,558 generated jobs on 1 to 4 parts,
  with nesting, stacks, hidden parts and seals, were read off the page and compared with a model
  written for this review. The counts, the holders' order, the tools, the purchases and putting it
  back all agreed, apart from two cases of bug 2.
- **Editing.** Blank, fractional and huge numbers, odd names, and leaving a field half typed.
- **Files and storage.** Empty, repeated and oddly encoded files, opening one and undoing that, two
  tabs, a full storage, and a saved machine that can't be read.
- **Size and screens.** Printing to PDF, a phone's size, and turning a tablet 24 times. On machines of
  499 parts, with 499 steps, printing took under 5 s, and everything else 2 s or less.

### Bugs, worst first

**1. Undoing the opening of a file turns an entry into another part, without a word.**

- *Input.* In Your own, choose My machine. In Edit, add a part, name it Pulley, and download the
  machine. Restore the original, add a part, name it Gear, and give it the size "18 teeth". Leave
  both parts' shapes alone. Open the file, and agree to replace. Add the Pulley to the job, and Undo.
- *Right.* The Pulley leaves the job, with a message. README.md, like the ticket that it comes from,
  says that an entry "never turns into another part". Its later line, that an entry is dropped for
  "both another name and other shapes", falls short of that.
- *Seen.* There's no message. The list has the Gear, the step is "Remove Gear", and the page says to
  buy "1 × Gear 18 teeth".

**2. A spoiled seal stays on though the job frees it, if another copy of it has an earlier step.**

- *Input.* On the hub, set the Left end cap's quantity to 2. Add the Cap in Left end cap 2 to the job.
  The steps are that Cap and its O-ring. Now add the O-ring in Left end cap 1 too.
- *Right.* Both O-rings come off. The ticket says that a seal's own step "counts the spoiled copies
  too", and README.md that a held seal "comes off straight after the step that frees it". Adding a
  part in one cap shouldn't shorten the job in the other.
- *Seen.* The steps are Left end cap 1, its O-ring, and the Cap in 2, which says "This job can't take
  off the old O-ring (the one in Left end cap 2)". Two O-rings are bought, and one comes off.
- *Also seen* with a gasket under a lid that comes off a part at a time, and with two seals that seal
  each other. The owner may have to say which rule gives way, since a place has one step, that step
  stays where it is, and a hidden seal has to wait.

**3. Ctrl+Z with nothing to undo takes away the rescue of a machine that can't be read.**

- *Input.* Put `{"designs":{"own":{"items":{}}}}` in the local storage under `machines`, and reload.
  The warning shows, and Undo is disabled. Press Ctrl+Z, or Ctrl+Shift+Z.
- *Right.* Nothing happens. README.md says that it's a change that ends the warning, and that the
  download then moves to the More menu.
- *Seen.* The warning goes, and More has no download, even after a real edit. The lists look lost.
  They aren't, and a reload offers them again, but nothing says so.

**4. A file that isn't UTF-8 is called empty.**

- *Input.* Save site/src/samples/downloaded/pump.json as Windows-1252, as an editor may when a machine
  is mended by hand, and open it. A file in UTF-16 does the same.
- *Right.* It opens, or the page says that it can't read the text. README.md says that the page "says
  what's wrong with it".
- *Seen.* "That file isn't a machine. must be JSON, but is empty".

### For the owner to decide

Each of these looks deliberate, and was seen. Each could hurt a user.

1. **Should a job take off what holds a seal that it spoils?** In the pump's Terminal box, add a
   fastener that fastens the Lid gasket, and choose the Lid. A step warns that the old gasket stays on,
   but putting it back still says "Fit a new Lid gasket with it". The Wrench that this takes isn't
   among the tools, which is the ticket's own complaint.
2. **Should that warning's advice keep the chosen part?** It says "Add it to the job too". Find the
   Lid gasket and add it, and the job is the gasket's alone, since the Lid was only chosen. The Lid
   leaves the list to buy, and goes back with "It isn't new".
3. **Should a job buy a seal that's spoiled by taking off another?** In the Terminal box, add a seal
   that seals the Lid gasket, and choose the Lid. Nothing holds the gasket, but the job "can't take
   off" the old one. Whoever fits the new one spoils a seal that they weren't told to buy.
4. **May an edit erase a machine that can't be read?** With the storage full, renaming a part of the
   pump erased the only copy of an unreadable Your own, with no message. The warning had promised
   that "the download moves to More". Only README.md says that this takes room.
5. **Should deleting a part warn of the subassembly that it was in?** Delete the pump's Volute, and
   the page says just "Volute was deleted". The Impeller's job then lifts off the Casing with all six
   Casing bolts in, and buys no Casing gasket.
6. **Should the address of a one-part job say when the part is missing?** An address for a part that
   the sender added, such as `?part=motor/rotor/spacer`, silently gives the job of buying and
   replacing the whole Rotor. A list's address does say what it dropped.
7. **Should a single-use subassembly bring its parts with it?** If a file has one that's lifted out for
   its Gear, then the page buys both, and has the new Gear fitted and then a new subassembly.
8. **Should a step say where its part is, when two have one name?** On the hub, choose a Cap and Add
   every use. Steps 1 and 4 are both "Remove Cap", and 2 and 5 both "Remove O-ring". Only the picture
   says which end.
