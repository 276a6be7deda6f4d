// What a job has to buy, as the page lists it.
import ./job { Job }
import ./machine { Machine }

pub data Purchase { key item: Text, count: Int, name: Text, size: Text, is_single_use: Bool }

// The parts that are replaced come first, then the spoiled seals, and then the rest.
pub fn shopping_list(machine: Machine, job: Job) -> List<Purchase> {
  // The page shows each of the job's purchases once, with its count and its own name and size.
  claim is_permutation(
    result.map(line => (line.item, line.count)),
    job.purchases.map((id, count) => (Text(id), count)),
  )
  claim every line in result {
    any id, item in machine.design.items {
      line.item == id
        and line.name == item.name
        and line.size == item.size
        and line.is_single_use == item.is_single_use
    }
  }

  purchases = job.purchases.map((id, count) => {
    item = machine.design.items[id]
    Purchase {
      item: id,
      count,
      name: item.name,
      size: item.size,
      is_single_use: item.is_single_use,
    }
  })

  removed = job.steps.flat_map(step => step.pieces).filter(piece => job.bought.has(piece))
  in_order = job.replaced + job.steps.flat_map(step => step.spoils) + removed
  items = in_order.map(piece => Text(machine.place(piece.address).slot.item))
  purchases.sorted_by(purchase => items.find(purchase.item) else items.size)
}
