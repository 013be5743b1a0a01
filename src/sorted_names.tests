// With so few letters, names often repeat, and often begin with one another.
type Letter = a | b | z
type Word = List<Letter> where it.size <= 3

test "the names are those of a plain sorted list" (steps: List<(Bool, Word)>) {
  var names = SortedNames(), model = List<Text>()
  for (is_added, word) in steps {
    name = word.map(letter => letter.name).join("")
    if is_added {
      names.add(name)
      model.push_unique(name)
    } else {
      names.remove(name)
      model.retain(other => other != name)
    }

    model.sort()
    expect names.size() == model.size
    for count in 0..=model.size + 1 { expect names.first(count) == model.first_items(count) }
  }

  // A name that has gone leaves nothing behind.
  for name in model { names.remove(name) }
  expect names.next_letters.is_empty()
}
