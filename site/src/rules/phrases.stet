// How lists and matches are put into words.
import ./desk { Clash }

pub fn listed(items: [Text]) -> Text {
  if items.size <= 2 { return items.join(" and ") }
  "{items[..items.size - 1].join(", ")} and {items[items.size - 1]}"
}

expect listed(["a"]) == "a" and listed(["a", "b"]) == "a and b"
expect listed(["a", "b", "c"]) == "a, b and c"

// Each is given once.
pub fn quoted(items: [Text]) -> Text { listed(Set.of(items).map(item => "“{item}”")) }

// A customer who has come back before may be there twice, and is named once.
pub fn whose(clashes: [Clash]) -> Text {
  listed(Set.of(clashes).map(clash => {
    "{clash.owner}'s {clash.detail}{if clash.is_wrapped_up { " (wrapped up)" } else { "" }}"
  }))
}
