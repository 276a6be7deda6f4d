// What a search field offers. Enter takes the first option, so that has to be what was typed, and
// not a longer name. The fields differ in what they look through, and in the order of the rest.
import text_search
import ../rules/design { Name }

// Returns the options whose words have what was typed in them.
pub fn matching<T: Copy>(options: [T], typed: Str, words_of: fn(T) -> Text) -> List<T> {
  options.filter(option => text_search.contains(words_of(option), typed))
}

// Puts those whose whole name was typed first, and otherwise keeps the order.
pub fn typed_first<T: Copy>(found: [T], typed: Str, name_of: fn(T) -> Text) -> List<T> {
  found.sorted_by(option => not is_typed(name_of(option), typed))
}

// The same, for a field that also takes a new name. So just one option is put first, which is the
// typed name itself unless it's known, perhaps in another case.
pub fn typed_or_new_first(found: [Name], typed: Name) -> List<Name> {
  first = found.first_where(name => is_typed(name, typed)) else typed
  [first] + found.filter(name => name != first)
}

pub fn is_typed(name: Str, typed: Str) -> Bool { text_search.equals_no_case(name, typed) }
