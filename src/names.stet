// Names, and the look-alikes that are refused as slips.

// The name of an owner, a unit or a category. Names are compared exactly, so a slip would make one
// owner or unit two. The records are therefore refused if two owners, or two units, have look-alike
// names, which differ only in spaces or in the capitals A to Z. Categories aren't checked for
// those.
pub type Name = Text where not it.is_blank(), "can't be blank"

// Names as they were first spelled, by what's left of each without spaces or capitals.
pub type Spellings = Map<Text, Text>

// Adds a name, unless a look-alike is there already, which it returns.
pub fn add_spelling(edit spellings: Spellings, name: Str) -> Text? {
  first = spellings.get_or_insert(name.replace(" ", "").lower_ascii(), name)
  if first == name { none } else { first }
}
