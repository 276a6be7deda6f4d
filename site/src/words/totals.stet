import ../rules/machine { Machine }
import ../rules/places { Place }

// Shows how a total comes about, as in "4 × 2 + 3".
pub fn arithmetic(machine: Machine, uses: [Place]) -> Text {
  products = uses.map(use => {
    outer = machine.enclosing(use.address).map(assembly => assembly.slot.quantity)
    factors = outer.filter(quantity => quantity > 1) + [use.slot.quantity]
    factors.map(factor => "{factor}").join(" × ")
  })

  products.join(" + ")
}
