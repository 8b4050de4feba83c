test "names are numbered from 1, in the order that they're first given" {
  names = Names(["FEST", "", "FEST", "a code of over sixteen bytes", "दिवाली"])
  expect names.count() == 4
  expect ["FEST", "", "a code of over sixteen bytes", "दिवाली", "fest"].map(
    name => names.number_of(name)
  ) == [1, 2, 3, 4, 0]
  expect Names([]).number_of("FEST") == 0
}

test "a name is told from those that differ only in their size or in one byte" {
  var all = List<Text>()
  for size in 0..=longest + 2 {
    all.push("a".repeat(size))
    for at in 0..size { all.push("a".repeat(at) + "b" + "a".repeat(size - at - 1)) }
  }

  known = all.first_items(each(40, all.size))
  names = Names(known.map(name => name[..]))
  for at, name in all {
    expect names.number_of(name) == if at < known.size { at + 1 } else { 0 }
  }
}
