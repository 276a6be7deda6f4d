# Take It Apart

An exploded assembly viewer for repair volunteers. Choose any part of a made-up pump, bicycle hub or
fan, and the page centers it, spreads its neighbors apart, and shows where else it's used. Beside the
picture are the removal order, the tools, the single-use seals to buy, and how to put it back. A job
can be for one part, or for several.

It's written in Stet, whose pages are experimental. It has no server, and has only been tried in
Chromium. The picture needs WebGL 2, and the lists work without it.

    stet run --watch    # serves the page, with Node 22.15 or later
    stet test           # runs the tests, many of them in Chromium
    stet test --scripts # also prints long lists to PDF, with Python 3
    stet prove          # proves the claims
    stet release        # writes the site to site/dist

## Using it

- **Choose a part** by clicking it, or in the tree or the search. If it has several copies, replace
  them all, or say which one.
- **Look around.** Drag to turn, scroll or pinch to zoom, slide Spread, or cut the machine in half.
- **Walk me through it** takes the parts off one at a time, and puts them back. N and P step, and
  Escape leaves.
- **All parts** gives each total, with its arithmetic. It prints whole, in the order shown.
- **Edit** changes the chosen part's shapes, quantity, position and tools, and what it fastens, blocks,
  seals or hides. Choose an assembly to add to it. Changes are saved in the browser. Each machine's
  last 100 can be undone, until you reload, or another tab saves a change to any machine.
- **The editor's lists change nothing until you confirm** a choice, by Enter or a click. Typing and the
  arrows only move among the choices. Material, Form and Faces also take Space, once they're open.
- **A tool's name** ends at Enter, or when you leave the field, so it may have commas and semicolons.
  Leaving saves nothing if you've just used the arrows to look through the known tools. A pasted list
  gives a tool for each line or cell. Click a tool to correct it.
- **Share it.** Print the job, or All parts if that's open, or send the job's address. An address
  doesn't carry your edits, so for those, download the machine. A file opens as Your own. If the job
  has no list, its address chooses whatever part is in that place, or else the assembly round it, with
  no message. To have the part checked, add it to the job first.

## A repair of several parts

**Add to job** lists the chosen part or subassembly, as the one copy or all. **Add every use** lists
all its copies throughout the machine. While the list is empty, the job is the chosen part's. Once it
has an entry, choosing a part leaves the job alone.

- **The job takes off just the pieces that its parts need off, and the seals that it spoils,** each
  once, in one order. A place has one step. Only the copies with something to replace inside are
  opened, and where that's just some of them, the steps say which.
- **It buys the copies being replaced, and the single-use parts removed or spoiled,** each piece once.
- **A part inside a copy that's replaced whole comes with it.** It stays listed, and adds nothing.
- **The address carries the list.** Opening another machine or a file empties it. An entry whose part
  or copy doesn't exist is dropped with a message.
- **A listed part never becomes one of another name, unless you rename it.** An address keeps an entry
  only if the part in its place has the name that it had when the address was written. The same goes
  for restoring the original, and for undoing or redoing that or the opening of a file. Renaming a
  listed part keeps it, and so does undoing that.
- **Two parts with the same name and place may be taken for each other,** whatever their shapes.

**Putting it back** is the removal order reversed, for any job. Each step says how many of its pieces
are new.

**Show the whole job** fits every step's part in view, with a balloon for each step, and fades what
stays on. Choosing a part, or Escape, goes back. A printed job has that picture, and all the lists.

## A spoiled seal

**A single-use seal that a job spoils comes off straight after the step that spoils it,** so a job may
end with a seal. Its step counts the spoiled copies, and its tools join the job's. It isn't marked as
being replaced, unless you chose or added it. The new seal goes in at that step's reverse.

- **Seals that one step spoils** follow it in the order of the parts tree.
- **A seal that has a step already** keeps it where it is, and that counts the spoiled copies too.
- **Nothing else gains a step,** the other steps keep their order, and the list to buy is the same.

**A seal that's still held waits, or stays on.** No step removes a part while it's blocked, fastened or
hidden, and that comes first. So such a seal comes off straight after the step that frees it. If none
does, the step that spoils it says so. It's still bought, and the new one is named in the step that
closes its joint. Add the seal to the job too, to get the steps that free it, and add the part itself
if it was only chosen. No part's job on the page's own machines leaves a spoiled seal on.

- **A spoiled copy that's freed only after its place's step stays on,** since a place has one step. So
  adding one copy of a seal to a job can leave another on. The step that spoils it says so.
- **A subassembly whose parts are all off holds no seal.** So the Casing gasket follows the Volute.
- **A hidden seal that's all that's left of its subassembly comes off,** the way that the subassembly
  would. So the hub's O-ring follows its Cap, though the End cap has no step.
- **A seal also waits if taking it off would spoil another that's sound,** which would add to the list
  to buy.

## Describing a subassembly

**A tie to a whole subassembly applies to every part inside it.** If a bolt fastens or blocks Motor,
then the bolt comes off and the motor is lifted out for any job in it, even a lid on its outside. If a
gasket seals Casing, then taking any part off the casing breaks the gasket. The editor says so under
each such tie.

- **If some parts can be reached without lifting it out,** name just those that are held, such as
  Motor › Front shield. The bolt still comes off for that part, and for the motor as a whole.
- **If others do need it lifted out,** say what hides them. The pump's Bracket hides Motor › Front
  shield, so for that part the bracket stays on and the motor is lifted away from it.
- **A stacked subassembly is always lifted out,** as if it were held as a whole, even for its top copy
  or to replace them all. Whatever holds any part of it from outside comes off first. That goes for
  machines that were saved or downloaded earlier too.
- **A subassembly's tools are listed only when it comes off in one piece.** So give them to the part
  that mounts it as well, as the hub's Cap has the End cap's cone wrench.

**Put copies that pair up in a subassembly.** A tie joins every copy to every copy, so if 4 screws
fasten 4 feet, then one foot takes all four screws. Instead, describe one pair, and give the quantity
to that. The fan's Stand has 4 × Foot, in which 1 Foot screw fastens 1 Rubber foot. Give the Foot the
screwdriver too, for when it comes off whole.

A machine that you've edited or downloaded keeps its own lists, and so its jobs, when the page's
machines change. Restore the original gives you the page's lists.

## Deleting a part

**A deleted part's ties go with it, so other jobs may become too short.** The page can't know what's
in the way now. Delete the hub's Spacer sleeve, and the Inner bearing's job is one step, with the hub
still closed, until you say what blocks it.

A warning names the parts and subassemblies that the deleted one fastened, blocked or hid. It also
names each subassembly round it that something outside has stopped fastening, blocking or sealing, and
what stopped. So deleting the pump's Volute warns that the Casing has lost its bolts and its gasket. An
outside part isn't named if it still has that kind of tie to the subassembly, to another of its parts,
or to the whole of an assembly round it.

The warning doesn't name the parts that waited for those in turn, or a subassembly that has only lost a
hidden part, whose jobs may be shorter too. It shows whenever that machine is open, until you dismiss
it, change that machine again, or reload. It isn't printed with a job.

## Rescuing a machine that can't be read

The page shows the original in its place, and keeps the other machines. A warning names its tab, and
offers its saved lists as a file. Open that file as it is, and the page says what's wrong with it. Put
that right by hand, and it opens as Your own, like any other file. Save it as UTF-8, since the page
can't read another encoding, and calls such a file empty.

- **Your next change ends the warning,** and the download moves to the More menu, if the browser has
  room to keep it. If not, the lists are lost, with no message. Only the latest such save is kept, so
  download it soon.
- **The keys for Undo and Redo end the warning too,** even with nothing to undo. More then has no
  download, but a reload offers the lists again.
- **If the saved text is too broken to split into machines,** it's offered whole. Each machine's lists
  follow its name there, as in `"own": {"items": …}`, and have to be copied to a file of their own.

## The rules that it keeps

These are proved for every machine that the page accepts. The claims are in site/src/rules, on the
names in parentheses. A *place* is a row of the parts tree, such as the 6 Casing bolts, and a *piece*
is one copy there. A part's *holders* are whatever blocks or fastens it.

The proofs start from a machine's lists, and stop before anything is shown. They don't say that the
lists match the shapes, or that the page asks for the right job and draws it.

**Counting**

- **The planner goes by your lists.** It has each of their parts once, in the right place, and has
  every tie and stack, and no others. (`Machine`, and address.stet for what's inside what)
- **Quantities multiply exactly.** A part's total is what its quantities come to, multiplied through
  the assemblies round it and added over its uses. (`Machine.total`)
- **A shared fastener is counted once.** What it holds has no bearing on its total, and it comes off
  only once. (`Machine.total`, `plan_job`)

**Taking it apart** (`plan_job`, and `steps_to` for the way to each part)

- **Every part gets a job,** and so does any list of them. Planning it can't panic or run forever.
  A job on one place ends with that part, unless spoiled seals follow it.
- **No step removes a part while something still blocks or fastens it.** All of a holder's copies come
  off first, in that copy of their assembly. That takes in whatever holds an assembly round the part,
  and whatever holds one of a subassembly's parts from outside.
- **A subassembly stays whole unless something inside that copy is being replaced.** Nothing inside
  one that stays whole is bought.
- **A subassembly is lifted out before it's opened** if it's held as a whole, if its copies are a
  stack, or if the job needs a hidden part from it. None comes off after it has been opened.
- **A stack comes off from the top.** A copy takes those numbered before it too, in the same step, and
  is only opened after that.
- **A job takes off just what its parts need off, and single-use seals that it spoils.** What's needed
  is each part itself, and whatever the rules above put before it. A part inside a copy that's
  replaced whole adds nothing.
- **No piece comes off twice,** and a place has one step.
- **The order of adding makes no difference** to the steps, the tools or what's bought.
  (`only_the_copies_matter`)

**Spoiled seals** (`plan_job`)

- **A single-use seal is spoiled by the first step that opens its joint,** and by no other. It isn't
  spoiled if the job has needed it off already.
- **A spoiled seal that isn't in the way only comes off when it's free.** That means that nothing holds
  or hides it, and that taking it off spoils no sound seal. A subassembly whose parts are all off holds
  nothing, and a seal that's all that's left of its subassembly isn't hidden.
- **Its step comes as soon as the job has spoiled the last of its copies, and one of them is free.**
  Only other seals' steps come in between, and the rest keep their order. A seal that has a step
  already gets no other, and a single-use subassembly gets none once it's been opened. The order
  among seals is only tested.
- **A seal's step takes just those spoiled copies that are free by then.** So it isn't proved that
  every spoiled seal comes off. A copy that's freed later stays on, as does one that's never freed.
  It's still bought and fitted, but the tools for getting it off may not be listed.

**Tools, buying and putting it back**

- **The tools are just those of the steps' parts,** and each is listed once. (`plan_job`)
- **The list to buy is exact.** It has the copies being replaced and each single-use piece that's
  removed or spoiled, none twice, and nothing else. No count is 0, or more than the machine has.
  Taking the spoiled seals off adds nothing to it. (`plan_job`, `shopping_list`)
- **Putting it back leaves nothing off, and fits each thing bought exactly once.** It's the same steps
  reversed. A new piece goes in at its own step, or else at the one that spoiled it. (`put_back`)

**Listing and deleting**

- **Adding lists just the copies asked for,** and adding a copy again changes nothing. (`JobList.add`)
- **After a change, an entry keeps its place and copy, or is dropped.** One that's kept is listed and
  bought by the names that it had, unless the change was a renaming. Telling which changes are
  renamings, and the message, are only tested. (`JobList.carried_to`)
- **Deleting a part keeps the description of every kind of part that wasn't in it.** That those keep
  their places and their other ties is only tested. (`without`)
- **A deletion warns of just the parts that the deleted one fastened, blocked or hid,** once each. If
  its subassembly has several uses, the part leaves them all, but this covers just the use that you
  chose. (`Machine.held_by`)
- **It also warns of just the subassemblies that an outside part has stopped fastening, blocking or
  sealing,** in every use, with each part that stopped. Putting either warning into words, and showing
  it, are only tested. (`Machine.grips_lost_in`)

Whether a design makes sense is checked at run time, by `Machine.new`, for every edit, file and saved
machine. It's proved that one which passes has no jam, no repeated address and no tie to nowhere. The
limits on size are only checked there. An entry in an address is checked as it's read, too. It's kept
only if the machine has that copy, and would write it just so.

These are only tested.

- That on the machines that come with the page, no job takes off a part that's neither in the way nor
  spoiled, spoils one that it doesn't touch, or takes a part out through one that's still on. Nor does
  any part's job leave a spoiled seal on. Every job is checked against a rough model of the shapes, in
  which a part is in the way of one that it touches or that would hit it. The few needs that shapes
  don't show, such as room for pliers, are in samples/against_picture.tests. Each copy of a part is
  judged by itself, so it would catch a job that undid another foot's screw.
- That the copies numbered before one in a stack are just those in its path in the picture.
- That those jobs list the tools that they need. No job gets round a subassembly's tools, or starts
  without a tool. Which tool a part takes was judged by hand.
- That a machine is refused only when it's at fault, as when two parts each wait for the other, and
  the reason that's given. rules/model.tests tries generated machines against a slow model that counts
  every piece, and compares their jobs too, on one part and on several, apart and back together.
- Each step's words, with the copies that they name and any warning of a seal that stays on, the order
  of the tools and purchases, the arithmetic beside a total, and the number of parts in an assembly.
- That stacking a machine's copies never gets it refused. The slow model's machines have stacks too.
- Which other uses of a part are shown.
- Writing an address as text, and reading it back, and that it never takes a part for one of another
  name.
- That the whole job is in view, with a clear balloon for each step. Every part's job on the page's
  machines is tried, at a desktop's size and a phone's.
- That the editor's lists change nothing until a choice is confirmed, and that a tool keeps its name.
- Editing, saving, undo, files, rescues, printing, and all that's drawn. Tests read back the lists and
  the canvas's pixels, and test/printed_lists.py reads back what the Print button puts on paper. The
  legend's card was only checked by eye.

## What was decided where the brief is silent

- The plan goes by the lists, and not by the shapes. If a part is in the way, its list has to say so.
- A part can hold a neighbor, or anything inside a neighbor. So a bolt that joins two subassemblies
  belongs to the assembly round them both.
- A subassembly is lifted out before it's opened if it's held as a whole, if its copies are a stack,
  or if the job needs a part of it that's hidden. Any other is opened where it is, which doesn't count
  as coming off, so its tools aren't listed.
- The few steps that the shapes don't explain stay. In the pump and the fan, the rotor comes out before
  the stator, which would slide over it but leave it hanging. The fan's stand carries its nose plate,
  though it's drawn under the cowl.
- A single-use part is bought if it's removed, or if something that it seals is pulled away from it.
  Those inside a subassembly that stays whole aren't. The list to buy also has the chosen part.
- A shaft doesn't spoil a seal that it's drawn through, unless the lists say that the seal seals it.
  So the fan's Rotor buys no felt seals, and the hub's Axle no dust seal or O-rings.
- A tie applies to all of a part's copies. To replace one copy, only one of each repeated subassembly
  round it is opened, but every copy of whatever holds it there comes off.
- Two or more copies are a stack if they have a spacing, and don't come off outward. They're numbered
  from the top.
- The job's Which lists, such as Which Foot, follow the arrows at once. Like the parts tree, they only
  choose what's shown, and change neither the machine nor the list.
- An edit or a file that would jam the machine is refused, and the loop is named.
- A change is refused if another tab has changed that machine, and this one hasn't shown it yet.
- An edited machine keeps its own lists until it's restored. So in a fan that was edited before its
  feet were grouped, one foot still takes four screws.
- An entry for all of a place's copies follows its quantity, and takes over from entries for some of
  them. Add every use makes one such entry for each place.
- A dropped entry stays out, even if the edit is undone. An entry is dropped too if its place comes to
  hold another kind of part, even one of the same name.
- A part may have both a Name and a Name in this place, as the Front bearing is a Ball bearing. It's
  listed by one and bought by the other, so an entry needs both to be as they were.
- Renaming a listed part in another tab keeps it too. But a tab that was asleep through both a renaming
  and some other change drops it, with the message.
- An entry in an address that gives no name is for the part as the page's own machine names it. So
  rename any part, and an older address drops it. So does a reload while its new name is still being
  typed, since the browser reloads the address that it had before the name was saved.
- An address grows by about 30 to 50 characters an entry, so a web host may refuse one with hundreds.
- Only a listed subassembly brings its parts with it. If a file makes a subassembly single-use, and
  it's lifted out to be opened, then it's bought as well as the part, as in a one-part job.
- If several steps spoil a place's seals, their one step follows the last of those. It takes just the
  copies that are free then.
- A seal's own step counts the spoiled copies even if it comes before the step that spoils them, which
  still says so. It names the copies that it gains. If it gains none, its words are as they were.
- A single-use subassembly that's spoiled comes off whole, unless it has been opened where it is.
- The steps for putting it back are numbered on from the others, and have no balloons of their own.
- A step on just some copies names them, in a one-part job too. Copies that are only stacked over
  another are counted apart when one copy is being replaced, and otherwise with the rest.
- While there's a list, what's being replaced is orange, and a chosen part that isn't is blue.
- The whole job's balloons shrink only if the picture can't hold them all. A subassembly that's lifted
  out isn't faded, even where it stays in one piece.
- A machine has at most 500 parts and assemblies, in 8 levels. A quantity runs from 1 to 99. Ties and
  shapes need no limit.

## The code

| In site/src | |
|-|-|
| rules/ | Designs, counting, lists of parts, planning and editing, with no vars or views |
| geometry/, scene/ | Shapes as triangles, the exploded layout, the camera and the labels, also with none |
| samples/ | The made-up machines |
| state/ | What's chosen and listed, what's saved, printing, and the shortcuts |
| stage/, panels/, editor/ | The views, and the WebGL painter |

The page uses Stet's look, icons, panes, tree_view, data_table, sortable, gestures, undo and uploads,
and its dialog, toasts, tabs, menus, tooltips, shortcuts and combobox. It leaves these:

- **zoomable** pans a flat picture, where a drag here turns a camera. extra/gestures does that.
- **tree_view's movable** moves one row. A subassembly's list is shared by all its uses, and a part's
  ties and position are measured within it, so they wouldn't survive a move to another.
- **data_table** and **sortable** aren't used for the list of what's being replaced. It has no
  columns, and its order doesn't matter.
- **data_table's Rows** draws only the rows in view, which is all that the Print button would get. All
  parts draws every one of its rows, which are 499 at most.
- **combobox's MultiSelect** isn't used for tools, since it ends each name at a comma. They have a
  plain Combobox, with chips beside it.
- **graphics** needs WebGPU, which a workshop's old laptop may not have.
