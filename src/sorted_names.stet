// A set of names whose first few can be listed in order, without going through the rest. It's a
// tree of prefixes, kept in Tables, since each change to the hall would copy a whole SortedSet.
import shared_state { Table, Visitor }

pub type SortedNames {
  names: Table<Text, ()>,
  next_letters: Table<Text, List<Char>>,  // what follows each prefix in some name, in order
  held: List<Text> = [],                  // names that are in the set, but not yet in the Tables
}

pub fn SortedNames.new() -> SortedNames { SortedNames { names: Table(), next_letters: Table() } }

pub fn SortedNames.visit_tables(edit self, edit visitor: Visitor) {
  @names.visit(edit visitor)
  @next_letters.visit(edit visitor)
}

pub fn SortedNames.size(self) -> Size { @names.size() + @held.size }

pub spec fn SortedNames.has(self, name: Str) -> Bool {
  @names.has(name) or any other in @held { other == name }
}

// Adds a name where a panic can't be risked, since adding a row to a Table can panic. Every change
// to the hall copies the names that are held, until `add` or `remove` is called for them.
pub fn SortedNames.hold(edit self, name: Str) {
  claim never panics
  claim @has(name)

  if not @names.has(name) { @held.push_unique(name) }
}

pub fn SortedNames.add(edit self, name: Str) {
  if @names.has(name) { return }
  @held.retain(other => other != name)
  @names.put(name, ())
  var prefix = ""
  for letter in name.chars {
    var letters: List<Char> = copy (@next_letters.get(prefix) else [])
    letters.push_unique(letter)
    @next_letters.put(prefix, letters.sorted())
    prefix.push_char(letter)
  }
}

pub fn SortedNames.remove(edit self, name: Str) {
  @held.retain(other => other != name)
  if not @names.has(name) { return }
  @names.remove(name)

  // Drops each prefix that no longer leads to a name, from the longest.
  var prefix = Text(name)
  while not @names.has(prefix) and not @next_letters.has(prefix) {
    dropped = prefix.pop() else return
    edit letters = @next_letters.at_to_edit(prefix)
    letters.retain(letter => letter != dropped)
    if letters.is_empty() { @next_letters.remove(prefix) }
  }
}

pub fn SortedNames.first(self, count: Size) -> List<Text> {
  var found = List<Text>(), to_visit: List<Text> = [""]
  while found.size < count and to_visit.pop() is some(prefix) {
    if @names.has(prefix) { found.push(prefix) }
    letters = @next_letters.get(prefix) else continue
    for letter in reverse letters { to_visit.push("{prefix}{letter}") }
  }

  if @held.is_empty() { return found }
  found.extend(@held)
  found.sort()
  found.truncate(count)
  found
}
