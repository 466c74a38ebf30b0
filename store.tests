test "a store fills up, and a freed slot can be used again" {
  var store = Store<Text>.new(2, 4)
  first = try store.insert("first")
  second = try store.insert("second")
  expect store.insert("third") is none and store.free() == 0

  store.remove(first)
  expect store.get(first) is none and store.free() == 1
  expect store.insert("fourth") == first and store.at(second) == "second"
}

test "slots don't share bytes" {
  var store = Store<Int>.new(3, 4)
  slots = [1, 2, 3].map(n => store.insert(n) else panic("there's room for three"))
  for slot in slots { store.write(slot, 0, [u8(slot); 4]) }
  expect slots.all(slot => store.bytes(slot, 4) == [u8(slot); 4])
}
