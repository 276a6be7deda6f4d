# Take It Apart

Take It Apart is a web page for repair volunteers who have to replace a part that's deep inside a
machine. Choose any part, and the page centers it, spreads its neighbors apart, and shows where else
it's used. Beside the picture are the removal order, the tools, what to buy, and how to put it all
back. It comes with a made-up pump, bicycle hub and fan, and you can edit those or build your own.

## Plan a repair

The page is written in Stet, whose pages are experimental. It has no server, and has only been tried
in Chromium. The picture needs WebGL 2, but the lists work without it. You need Stet, and Node 22.15
or later. Start the page from this folder:

    stet run --watch

Suppose that the pump needs a new impeller. Open this address, or pick Impeller in Find a part:

    http://127.0.0.1:8080/?machine=pump&part=impeller

The impeller is orange, in the middle of the picture. The tab called The job gives these steps:

1. Undo 6 × Casing bolt
2. Lift off Casing whole
3. Remove Casing gasket
4. Undo Impeller locknut
5. Remove Impeller

The tools are a 13 mm wrench, a Soft mallet, a Scraper, a 24 mm socket and a Two-jaw puller. You have
three things to buy:

| To buy | Size | Why |
|-|-|-|
| 1 × Impeller | | It's the part that you're replacing. |
| 1 × Casing gasket | 128 × 146 mm | It's single-use, and lifting off the Casing spoils it. |
| 1 × Impeller locknut | M16 nylon insert | It's single-use, and has to come off. |

The Casing stays whole, since nothing inside it is being replaced. Steps 6 to 10 put the pump back
together. Press **Walk me through it** to watch each step, or **Print** to take the job to the bench.
To replace several parts in one repair, choose each in turn and press **Add to job**.

## What is proved, and what is only tested

A *place* is a row of the parts tree, such as the 6 Casing bolts, and a *piece* is one copy there. A
*tie* says that a part fastens, blocks, seals or hides another. A part's *holders* are whatever
fastens or blocks it.

### Proved

These hold for every machine that the page accepts. The claims are in site/src/rules, on the names in
parentheses. The proofs start from a machine's lists, and stop before anything is shown. So they
don't say that the lists match the shapes, or that the page asks for the right job and draws it.

**Counting**

- The planner has each part of your lists once, in the right place. It has every tie and stack, and
  no others. (`Machine`, and address.stet for what's inside what)
- A part's total is exactly what its quantities come to, multiplied through the assemblies round it
  and added over its uses. A shared fastener is counted once, whatever it holds. (`Machine.total`)

**Taking it apart** (`plan_job`, and `steps_to` for the way to each part)

- Every part gets a job, and so does any list of parts. Planning it can't panic or run forever. A job
  on one place ends with that part, unless spoiled seals follow it.
- No step removes a part while something still blocks or fastens it. All of a holder's copies come
  off first, in that copy of their assembly. That takes in whatever holds an assembly round the part,
  and whatever holds one of a subassembly's parts from outside.
- A subassembly stays whole unless something inside that copy is being replaced. Nothing inside one
  that stays whole is bought.
- A subassembly is lifted out before it's opened if it's held as a whole, or if the job needs a hidden
  part from it. So is one whose copies are a stack, even for its top copy or to replace them all. None
  comes off after it has been opened.
- A stack comes off from the top. A copy takes those numbered before it too, in the same step, and is
  only opened after that.
- A job takes off just what its parts need off, and single-use seals that it spoils. What's needed is
  each part itself, and whatever the rules above put before it. A part inside a copy that's replaced
  whole adds nothing.
- No piece comes off twice, even a shared fastener, and a place has one step.
- The order in which you add parts makes no difference to the steps, the tools or what's bought.
  (`only_the_copies_matter`)
- It isn't proved that every spoiled seal comes off, since one that's still held has to stay on.
  [Spoiled seals](#spoiled-seals) has the exact rules, and says which of them are only tested.

**Tools, buying and putting it back**

- The tools are just those of the steps' parts, and each is listed once. (`plan_job`)
- The list to buy has the copies being replaced and each single-use piece that's removed or spoiled,
  none twice, and nothing else. No count is 0, or more than the machine has. Taking the spoiled seals
  off adds nothing to it. (`plan_job`, `shopping_list`)
- Putting it back is the same steps reversed, so it leaves nothing off. It fits each thing bought
  exactly once, at its own step, or else at the one that spoiled it. (`put_back`)

**Listing and deleting**

- Adding to the job lists just the copies that were asked for, and adding a copy again changes
  nothing. (`JobList.add`)
- After a change to the machine, an entry keeps its place and copy, or is dropped. One that's kept is
  listed and bought by the names that it had, unless the change was a renaming. Telling which changes
  are renamings, and the message, are only tested. (`JobList.carried_to`)
- Deleting a part keeps the description of every kind of part that wasn't in it. That those keep
  their places and their other ties is only tested. (`without`)
- A deletion warns of just the parts that the deleted one fastened, blocked or hid, once each. If its
  subassembly has several uses, the part leaves them all, but this covers just the use that you
  chose. (`Machine.held_by`)
- It also warns of just the subassemblies that an outside part has stopped fastening, blocking or
  sealing, in every use, with each part that stopped. Putting either warning into words, and showing
  it, are only tested. (`Machine.grips_lost_in`)

### Checked as the page runs

`Machine.new` checks that the lists make sense, for every edit, file and saved machine. It's proved
that a machine which passes has no jam, no repeated address and no tie to nowhere. The limits on size
are only checked there. An entry in an address is checked as it's read. It's kept only if the machine
has that copy, and would write it just so.

### Only tested

- On the machines that come with the page, no job takes off a part that's neither in the way nor
  spoiled, spoils one that it doesn't touch, or takes a part out through one that's still on. Each
  copy in every job is checked against a rough model of the shapes, in which a part is in the way of
  one that it touches or that would hit it. The few needs that shapes don't show, such as room for
  pliers, are in samples/against_picture.tests.
- On those machines, no job gets round a subassembly's tools, or starts without a tool. Which tool a
  part takes was judged by hand.
- A machine is refused only when it's at fault, and never for stacking its copies, and the right
  reason is given. rules/model.tests tries generated machines against a slow model that counts every
  piece. It compares their jobs too, on one part and on several, apart and back together.
- The copies numbered before one in a stack are just those in its path in the picture.
- Tests check each step's words, with the copies that they name and their warnings. They also check
  the order of the tools and purchases, the arithmetic beside a total, the number of parts in an
  assembly, and which other uses of a part are shown.
- The whole job is in view, with a clear balloon for each step. Every part's job on the page's
  machines is tried, at a desktop's size and a phone's.
- The rules below on addresses, files, printing, editing, Undo and rescues are only tested, and so is
  all that's drawn. Tests read back the lists and the canvas's pixels, and test/printed_lists.py reads
  back what the Print button puts on paper. The legend's card was only checked by eye.

## The other rules and limits

### Choosing and looking

- Choose a part by clicking it, or in the tree or the search. If it has several copies, replace them
  all, or say which one. The lists for that, such as Which Foot, follow the arrow keys at once, since
  they change neither the machine nor the job's list.
- Drag to turn the picture, scroll or pinch to zoom, slide Spread, or cut the machine in half.
- **Walk me through it** takes the parts off one at a time, and puts them back. N and P step, and
  Escape leaves.
- **Show the whole job** fits every step's part in view, with a balloon for each step, and fades what
  stays on. A subassembly that's lifted out isn't faded, even where it stays in one piece. The
  balloons shrink only if the picture can't hold them all. Choosing a part, or Escape, goes back.
- **All parts** gives each total, with its arithmetic.

### Steps, tools and purchases

- The plan goes by the lists, and not by the shapes. If a part is in the way, its list has to say so.
- A few steps on the page's own machines aren't explained by the shapes. In the pump and the fan, the
  rotor comes out before the stator, which would slide over it but leave it hanging. The fan's stand
  carries its nose plate, though that's drawn under the cowl.
- To replace one copy, only one of each repeated subassembly round it is opened, but every copy of
  whatever holds it there comes off. A step on just some of a place's copies names them.
- A subassembly that needn't be lifted out is opened where it is. That doesn't count as coming off,
  so its own tools are listed only when it comes off in one piece.
- Two or more copies are a stack if they have a spacing, and don't come off outward. They're numbered
  from the top. Copies that are only stacked over another are counted apart when one copy is being
  replaced, and otherwise with the rest.
- If a file makes a subassembly single-use, and it's lifted out to be opened, then it's bought as well
  as the part inside it.
- The steps for putting it back are numbered on from the others, and have no balloons of their own.
  Each says how many of its pieces are new.

### Spoiled seals

These rules are proved. (`plan_job`, `put_back`)

- A single-use seal is spoiled by the first step that pulls something that it seals away from it, and
  by no other. It isn't spoiled if the job has needed it off already. It's bought either way.
- A spoiled seal that isn't in the way only comes off when it's free. That means that nothing holds
  or hides it, and that taking it off spoils no sound seal, which would add to the list to buy.
- A subassembly whose parts are all off holds nothing, and a seal that's all that's left of its
  subassembly isn't hidden. So the Casing gasket follows the Volute, and the hub's O-ring follows its
  Cap, though the End cap has no step.
- A seal's step comes as soon as the job has spoiled the last of its copies, and one of them is free.
  So it usually follows the step that spoils it, or else the one that frees it, and a job may end with
  a seal. Only other seals' steps come in between. Nothing else gains a step, and the rest keep their
  order.
- A seal that has a step already keeps it where it is, even before the step that spoils its other
  copies. A single-use subassembly that's spoiled comes off whole, and gets no step once it's opened.
- A seal's step takes just those spoiled copies that are free by then, and its tools join the job's.
  A copy that's freed later stays on, since a place has one step, and so does one that's never freed.
  So adding one copy of a seal to a job can leave another on.
- A new seal goes in at the reverse of its own step. If the old one stays on, then the new one goes
  in with the step that closes its joint, and the tools for getting the old one off may not be listed.

These are only tested.

- Seals that one step spoils follow it in the order of the parts tree.
- A step says which seals it spoils, and warns of any that stay on. To get the steps that free such a
  seal, add it to the job, and add your part too if that was only chosen. No part's job on the page's
  own machines leaves a spoiled seal on.
- A seal's step counts its spoiled copies, and names those that it takes besides the ones that are
  needed off. It isn't marked as being replaced, unless you chose or added it.
- In the picture, a hidden seal that's all that's left of its subassembly comes off the way that the
  subassembly would.
- A shaft doesn't spoil a seal that it's drawn through, unless the lists say that the seal seals it.
  So the fan's Rotor buys no felt seals, and the hub's Axle buys no dust seal or O-rings.

### A repair of several parts

- **Add to job** lists the chosen part or subassembly, as the one copy or all of them. **Add every
  use** makes an entry for all the copies in each place where it's used.
- While the list is empty, the job is the chosen part's. Once it has an entry, choosing a part leaves
  the job alone. What's being replaced is then orange, and a chosen part that isn't is blue.
- An entry for all of a place's copies follows its quantity, and takes over from entries for some of
  them.
- A part inside a copy that's listed comes with it, and stays listed. Only a listed subassembly brings
  its parts with it.
- Opening another machine or a file empties the list.
- An entry is dropped, with a message, if its part or copy doesn't exist, or if its place comes to
  hold another kind of part, even one of the same name. It stays out if the edit is undone.
- A listed part never becomes one of another name, unless you rename it. So an entry is dropped if its
  name is changed by restoring the original, or by undoing or redoing that or the opening of a file.
  A part may have both a Name and a Name in this place, as the Front bearing is a Ball bearing. It's
  listed by one and bought by the other, so an entry needs both.
- Renaming a listed part keeps it, in this tab or another, and so does undoing that. But a tab that
  was asleep through both a renaming and some other change drops it, with the message.
- Two parts with the same name and place may be taken for each other, whatever their shapes.

### Addresses, files and printing

- The page's address carries the chosen part and the list, so you can send it to someone. It doesn't
  carry your edits. To send those, download the machine. A file opens as Your own.
- An address keeps an entry only if the part in its place has the names that it had when the address
  was written. An entry that gives no name is for the part as the page's own machine names it. So if
  you rename a part, an older address drops it. So does a reload while its new name is still being
  typed, since the browser reloads the address that it had before the name was saved.
- If the job has no list, its address chooses whatever part is in that place, or else the assembly
  round it, with no message. To have the part checked, add it to the job first.
- An address grows by about 30 to 50 characters an entry, so a web host may refuse one with hundreds.
- A printed job has the picture of the whole job, and all the lists. If All parts is open, then that
  prints in its place, whole and in the order shown.

### Editing and Undo

- **Edit** changes the chosen part's shapes, quantity, position, tools and ties. Choose an assembly to
  add to it.
- A machine has at most 500 parts and assemblies, in 8 levels. A quantity runs from 1 to 99. Ties and
  shapes have no limit. An edit or a file that would jam the machine, as when two parts each wait for
  the other, is refused, and the loop is named.
- The editor's lists change nothing until you confirm a choice, by Enter or a click. Typing and the
  arrows only move among the choices. Material, Form and Faces also take Space, once they're open.
- A tool's name ends at Enter, or when you leave the field, so it may have commas and semicolons.
  Leaving saves nothing if you've just used the arrows to look through the known tools. A pasted list
  gives a tool for each line or cell. Click a tool to correct it.
- Changes are saved in the browser. Each machine's last 100 can be undone, until you reload, or
  another tab saves a change to any machine. A change is refused if another tab has changed that
  machine, and this one hasn't shown it yet.
- A machine that you've edited or downloaded keeps its own lists, and so its jobs, when the page's
  machines change. For example, in a saved fan whose feet aren't grouped with their screws, one foot
  takes all four screws. **Restore the original** gives you the page's lists.

### Describing a subassembly

- A part can hold a neighbor, or anything inside a neighbor. So a bolt that joins two subassemblies
  belongs to the assembly round them both.
- A tie to a whole subassembly applies to every part inside it, and the editor says so under each such
  tie. If a bolt fastens or blocks Motor, then the bolt comes off and the motor is lifted out for any
  job in it, even a lid on its outside. If a gasket seals Casing, then taking any part off the casing
  spoils the gasket.
- If some parts can be reached without lifting it out, name just those that are held, such as Motor ›
  Front shield. The bolt still comes off for that part, and for the motor as a whole.
- If others do need it lifted out, say what hides them. The pump's Bracket hides Motor › Front shield,
  so for that part the bracket stays on, and the motor is lifted away from it.
- Give a subassembly's tools to the part that mounts it as well, for the jobs that open it where it
  is. The hub's Cap has the End cap's cone wrench.
- Put copies that pair up in a subassembly. A tie joins every copy to every copy, so if 4 screws
  fasten 4 feet, then one foot takes all four screws. Instead, describe one pair, and give the
  quantity to that. The fan's Stand has 4 × Foot, in which 1 Foot screw fastens 1 Rubber foot. The
  Foot has the screwdriver too, for when it comes off whole.

### Deleting a part

- A deleted part's ties go with it, so other jobs may become too short. If you delete the hub's Spacer
  sleeve, then the Inner bearing's job is one step, with the hub still closed, until you say what
  blocks it.
- The page warns of this. For example, deleting the pump's Volute warns that the Casing has lost its
  bolts and its gasket. An outside part isn't named if it still has that kind of tie to the
  subassembly, to another of its parts, or to the whole of an assembly round it.
- The warning doesn't name the parts that waited in turn for those that it names, or a subassembly
  that has only lost a hidden part, though their jobs may be shorter too.
- It shows whenever that machine is open, until you dismiss it, change that machine again, or reload.
  It isn't printed with a job.

### Rescuing a machine that can't be read

- If a saved machine can't be read, the page shows the original in its place, and keeps the other
  machines. A warning names its tab, and offers its saved lists as a file.
- Open that file as it is, and the page says what's wrong with it. Put that right by hand, and it opens
  like any other file. Save it as UTF-8, since the page calls a file in another encoding empty.
- Your next change ends the warning, and the download moves to the More menu, if the browser has room
  to keep it. If not, the lists are lost, with no message. Only the latest such save is kept, so
  download it soon.
- The keys for Undo and Redo end the warning too, even with nothing to undo. More then has no
  download, but a reload offers the lists again.
- If the saved text is too broken to split into machines, it's offered whole. Each machine's lists
  follow its name there, as in `"own": {"items": …}`, and have to be copied to a file of their own.

## Working on the code

    stet test           # runs the tests, many of them in Chromium
    stet test --scripts # also prints long lists to PDF, with Python 3
    stet prove          # proves the claims
    stet release        # writes the site to site/dist

| In site/src | What it has |
|-|-|
| rules/ | Designs, counting, lists of parts, planning and editing, with no vars or views |
| words/ | The wording of steps, entries and warnings, and what a search offers, also with none |
| geometry/, scene/ | Shapes as triangles, the exploded layout, the camera and the labels, also with none |
| samples/ | The made-up machines |
| state/ | The page's vars, with a file for each subject |
| stage/, panels/, editor/ | The views, and the WebGL painter |

A piece is an `Instance` in the code. In state/, each of these is worked out from those before it:
library.stet has the saved machines, workshop.stet the chosen part, listing.stet the list, repair.stet
the job, and walk.stet the walk. rules/edition.stet tells how a renaming is told from other changes.

The page uses Stet's look, icons, panes, tree_view, data_table, sortable, gestures, undo and uploads,
and its dialog, toasts, tabs, menus, tooltips, shortcuts and combobox. It leaves these parts:

- **zoomable** pans a flat picture, where a drag here turns a camera. extra/gestures does that.
- **tree_view's movable** moves one row. A subassembly's list is shared by all its uses, and a part's
  ties and position are measured within it, so they wouldn't survive a move to another.
- **data_table** and **sortable** aren't used for the list of what's being replaced. It has no
  columns, and its order doesn't matter.
- **data_table's Rows** draws only the rows in view, which is all that the Print button would get. All
  parts draws every one of its rows, which are 499 at most.
- **combobox's MultiSelect** isn't used for tools, since it ends each name at a comma. They have a
  plain Combobox, with chips beside it.
- **graphics** needs WebGPU, which a workshop's old laptop may not have.
