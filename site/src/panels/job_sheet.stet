// What to gather, and what to take off, to replace the listed parts or else the chosen one.
import icons { Icon }
import ../rules/instance { Choice }
import ../rules/job { Job, Step }
import ../rules/refit { Fitting }
import ../rules/shopping { shopping_list }
import ../state/listing
import ../state/repair
import ../state/walk
import ../state/workshop
import ../words/entries { comes_with, entry_in_full, entry_name, entry_whereabouts }
import ../words/phrases { whereabouts }
import ../words/steps {
  fitting_instruction, instruction, purpose, removal_warnings, what_is_new, which_copies,
}
import ./icon_button { IconButton }

pub view JobSheet(job: Job) {
  <div class="sheet">
    if not workshop.target.address.is_empty() {
      <div class="chosen-part" class.is-aside={listing.has_entries}>
        if workshop.target.count > 1 { <ScopePicker/> }
        <AddButtons/>
        <Uses/>
      </div>
    }
    if listing.has_entries { <Entries/> }
    <section>
      <h3>"Tools " <span>"{job.tools.size}"</span></h3>
      if job.tools.is_empty() { <p class="muted">"It all comes off by hand."</p> }
      <ul class="tools">
        for tool in job.tools { <li class="badge">{tool}</li> }
      </ul>
    </section>
    <Shopping job={job}/>
    <section>
      <h3>"Removal order " <span>"{job.steps.size}"</span></h3>
      <ol class="steps">
        for at, step in job.steps key at {
          <StepRow at={at} step={step}>
            <span class="instruction">{instruction(job, step)}</span>
            <StepNotes at={at} step={step}/>
          </StepRow>
        }
      </ol>
    </section>
    <section>
      <h3>"Putting it back " <span>"{repair.fittings.size}"</span></h3>
      <ol class="fittings">
        for at, fitting in repair.fittings key at {
          <StepRow at={job.steps.size + at} step={fitting.step}>
            <span class="instruction">{fitting_instruction(job, fitting)}</span>
            <FittingNotes fitting={fitting}/>
          </StepRow>
        }
      </ol>
    </section>
  </div>
}

view ScopePicker() {
  live is_all = workshop.choice.scope == :all_copies

  <div class="segmented" role="group" aria-label="How many to replace">
    <button aria-pressed={not @is_all} on.click={workshop.set_scope(:one_copy)}>
      "Replace one"
    </button>
    <button aria-pressed={@is_all} on.click={workshop.set_scope(:all_copies)}>
      "Replace all {workshop.target.count}"
    </button>
  </div>
  if not @is_all { <CopyPicker/> }
}

view CopyPicker() {
  live instance = workshop.choice.instance

  <div class="copies">
    for depth, wanted in @instance.copies key depth {
      place = workshop.machine.place(copy @instance.address[..depth + 1])
      if place.slot.quantity == 1 { continue }
      <label>
        "Which {place.name()}"
        <select value={wanted} on.change={workshop.set_copy(depth, value)}>
          for number in 0..place.slot.quantity {
            <option value="{number}">"{number + 1} of {place.slot.quantity}"</option>
          }
        </select>
      </label>
    }
  </div>
}

view AddButtons() {
  <div class="row adding">
    <button on.click={listing.add_chosen()}><Icon name={icons.plus}/>"Add to job"</button>
    <button on.click={listing.add_every_use()}>"Add every use"</button>
  </div>
}

view Entries() {
  <section>
    <header class="row">
      <h3>"Being replaced"</h3>
      <button class="link end" on.click={listing.clear()}>"Clear the list"</button>
    </header>
    <ul class="entries">
      for entry in listing.list.entries key entry { <EntryRow entry={entry}/> }
    </ul>
  </section>
}

view EntryRow(entry: Choice) {
  <li>
    <span class="entry">
      <b>"{entry_name(workshop.machine, entry)} "</b>
      <small>"{entry_whereabouts(workshop.machine, entry)} "</small>
      if comes_with(workshop.machine, repair.job, entry) is some(words) {
        <small class="carried">{words}</small>
      }
    </span>
    <IconButton
      label="Take out {entry_in_full(workshop.machine, entry)}"
      icon={icons.x}
      on.click={listing.take_out(entry)}
    />
  </li>
}

view Uses() {
  live item = workshop.target.slot.item

  <section>
    <h3>
      "Also used as " <small class="total">"{workshop.machine.total(@item)} in the machine"</small>
    </h3>
    if workshop.other_uses.is_empty() {
      <p class="muted">
        if workshop.target.count > 1 {
          "All {workshop.target.count} do this same job."
        } else {
          "It isn't used anywhere else."
        }
      </p>
    }
    <ul class="uses">
      for at, use in workshop.other_uses key at {
        <li>
          <button class="plain line" on.click={workshop.choose(use.address)}>
            <b>"{use.count} × "</b>
            <span>"{use.name()} " <small>{whereabouts(workshop.machine, use.address)}</small></span>
          </button>
        </li>
      }
    </ul>
  </section>
}

view Shopping(job: Job) {
  <section>
    <h3>"To buy"</h3>
    <ul class="purchases">
      for purchase in shopping_list(workshop.machine, job) {
        <li class="line">
          <b>"{purchase.count} × "</b>
          <span>"{purchase.name} " <small>"{purchase.size} "</small></span>
          if purchase.is_single_use { <span class="badge warning">"single use"</span> }
        </li>
      }
    </ul>
  </section>
}

view StepRow(at: Int, step: Step, children: view()) {
  <li>
    <button
      id="step-{at}"
      class="plain step"
      class.replaces={not repair.job.replaced_at(step).is_empty()}
      aria-current={if walk.number == at { "step" }}
      on.click={walk.go_to(at)}
    >
      <span class="balloon">"{at + 1}"</span>
      <span class="words">children()</span>
    </button>
  </li>
}

pub view StepNotes(at: Int, step: Step) {
  <Notes step={step}>
    {purpose(workshop.machine, repair.job, at)}
    if repair.fitting_of(at) is some(fitting) {
      for index, words in removal_warnings(workshop.machine, fitting) key index {
        <span class="warning">" {words}"</span>
      }
    }
  </Notes>
}

pub view FittingNotes(fitting: Fitting) {
  <Notes step={fitting.step}>
    <span class.warning={not fitting.new.is_empty() or not fitting.seals.is_empty()}>
      {what_is_new(workshop.machine, fitting)}
    </span>
  </Notes>
}

// A step is about the same copies, and takes the same tools, both ways.
view Notes(step: Step, children: view()) {
  live tools = step.place.item.tools.map(tool => "{tool}").join(", ")

  if which_copies(workshop.machine, step) is some(words) { <small class="which">{words}</small> }
  <small class="notes">
    if not @tools.is_empty() {
      <span class="tool"><Icon name={icons.wrench}/> "{@tools} "</span>
    }
    children()
  </small>
}
