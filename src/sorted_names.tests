// With so few letters, names often repeat, and often begin with one another.
type Letter = a | b | z
type Word = List<Letter> where it.size <= 3
type Change = add | hold | remove

test "the names are those of a plain sorted list" (steps: List<(Change, Word)>) {
  var names = SortedNames(), model = List<Text>()
  for (change, word) in steps {
    name = word.map(letter => letter.name).join("")
    match change {
      :add => names.add(name)
      :hold => names.hold(name)
      :remove => names.remove(name)
    }

    if change is :remove { model.retain(other => other != name) } else { model.push_unique(name) }
    model.sort()
    expect names.size() == model.size
    for count in 0..=model.size + 1 { expect names.first(count) == model.first_items(count) }
  }

  // A name that has gone leaves nothing behind.
  for name in model { names.remove(name) }
  expect names.next_letters.is_empty() and names.held.is_empty()
}
