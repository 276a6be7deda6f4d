// The panel beside the picture, which is about the chosen part.
import icons { Icon }
import widgets/tabs
import ../editor/editor { Editor }
import ../rules/address { write_address }
import ../state/repair
import ../state/workshop
import ./job_sheet { JobSheet }
import ./parts_table { PartsTable }

table Tab | label: Str {
  job     | "The job"
  parts   | "All parts"
  editor  | "Edit"
}

var tab = Tab.job

// All parts prints its table, and the other tabs print the job.
pub live prints_job = @tab != :parts and repair.has_job

// A new key clears any half-typed field, and scrolls the panel back to its top. The table of all
// parts stays as it is when one of them is chosen.
live panel_key = match @tab {
  :parts => "parts"
  :job | :editor => "{@tab.name} {workshop.sample.name} {write_address(workshop.target.address)}"
}

pub view Details() {
  <section class="details" aria-label="The chosen part">
    <Heading/>
    <tabs.Tabs
      id="details"
      class="tab-row"
      aria-label="Details"
      items={Tab.all}
      selected={@tab}
      on.select={@tab = value}
    >
      view label(choice) { {choice.label} }
    </tabs.Tabs>
    <tabs.Panel id="details" class="body" key={@panel_key}>
      match @tab {
        :job => if repair.has_job { <JobSheet job={repair.job}/> } else { <Welcome/> }
        :parts => <PartsTable/>
        :editor => <Editor/>
      }
    </tabs.Panel>
  </section>
}

pub view Heading() {
  live target = workshop.target

  <header>
    <nav aria-label="Assemblies that it's in">
      for depth, assembly in workshop.machine.enclosing(@target.address) key depth {
        <button class="link" on.click={workshop.choose(assembly.address)}>{assembly.name()}</button>
        <span aria-hidden="true">" › "</span>
      }
    </nav>
    <h2>{@target.name()}</h2>
    <p class="muted about">
      if @target.is_assembly() {
        "An assembly of {workshop.machine.parts_inside(@target.address).with_noun("part", "parts")}"
      } else {
        if @target.name() != @target.item.name { "{@target.item.name} · " }
        if @target.item.size.is_blank() {
          {@target.item.material.label}
        } else {
          {@target.item.size}
        }
      }
    </p>
  </header>
}

view Welcome() {
  <p class="empty">
    <Icon name={icons.mouse_pointer_click}/>
    "Choose a part, in the picture or the list, to see what has to come off to reach it."
  </p>
}
