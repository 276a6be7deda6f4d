import ./places { max_depth_of_nesting, max_pieces }

// Why a design can't be built. The cases hold the names of the parts that are at fault.
pub type Flaw =
  | no_machine
  | unknown_item(Text)
  | nested_too_deep(Text)
  | too_many_pieces
  | same_id(Text)
  | loose_tie(Text)
  | jammed(List<Text>)

pub fn Flaw.explain(self) -> Text {
  match self {
    :no_machine => "There's no assembly for the whole machine."
    :unknown_item(id) => "The part “{id}” is used, but isn't described."
    :nested_too_deep(name) => "{name} is inside itself, or over {max_depth_of_nesting} levels deep."
    :too_many_pieces => "A machine can have {max_pieces} parts and assemblies at most."
    :same_id(name) => "{name} has the same id as one of its neighbors."
    :loose_tie(name) => "{name} is tied to itself, or to something that isn't there."
    :jammed(names) => {
      chain = (names + names.first_items(1)).join(", which waits for ")
      "Nothing could come off first: {chain.replace_first(", which", "")}."
    }
  }
}
