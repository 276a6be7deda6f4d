// The shapes that a part is drawn from.
import icons { Icon }
import ../panels/icon_button { IconButton }
import ../rules/drafting { tube }
import ../rules/shape { Form, Offset, Shape }
import ../state/edits { change_item }
import ./dropdown { Dropdown }
import ./number_field { NumberField }

pub view ShapeList(shapes: [Shape]) {
  <section tabindex="-1">
    <h3>"Shapes"</h3>
    if shapes.is_empty() {
      <p class="muted">"It has no shapes, so it's counted but not drawn."</p>
    }
    for at, shape in shapes key at { <ShapeFields at={at} shape={shape}/> }
    <div><button on.click={add_shape()}><Icon name={icons.plus}/>"Add a shape"</button></div>
  </section>
}

// A new shape carries on from the end of the last one, so that it isn't hidden inside it.
fn add_shape() {
  change_item(item => {
    last = item.shapes.last() else tube(-10, 10, 20)
    next = tube(Offset.of(last.start + last.length) else 0, 10, last.width, last.bore)
    item.shapes.push(next)
  })
}

view ShapeFields(at: Int, shape: Shape) {
  fn change(to_shape: fn(edit Shape)) { change_item(item => to_shape(edit item.shapes[at])) }

  <div class="shape fields" role="group" aria-label="Shape {at + 1}">
    <Dropdown
      class="double"
      aria-label="Form"
      chosen={shape.form}
      choices={Form.all}
      on.pick={change(it => it.form = value)}
    >
      view row(form) { {form.label} }
    </Dropdown>
    <IconButton
      class="delete"
      label="Delete shape {at + 1}"
      icon={icons.trash_2}
      on.click={change_item(item => _ = item.shapes.remove(at))}
    />
    <NumberField label="Start" value={shape.start} on.change={change(it => it.start = value)}/>
    <NumberField label="Length" value={shape.length} on.change={change(it => it.length = value)}/>
    <NumberField label="Width" value={shape.width} on.change={change(it => it.width = value)}/>
    if shape.form.has_bore {
      <NumberField label="Bore" value={shape.bore} on.change={change(it => it.bore = value)}/>
    }
    if shape.form.second is some(name) {
      <NumberField label={name} value={shape.second} on.change={change(it => it.second = value)}/>
    }
    if shape.form.count is some(name) {
      <NumberField
        label={name}
        value={shape.count}
        is_whole={true}
        on.change={change(it => it.count = value)}
      />
    }
  </div>
}
