test "a key names its painter, and a text that's set aside names nobody" (id: Id, part: Part) {
  expect owner(id.key(part)) == id
  expect owner("{id.key(part)}.unread") is none
}

test "the first painter has the old page's save, and is there when nobody else is" {
  expect first_id.key(:progress) == "progress"
  expect ids_in(["progress.unread", "turn", "photo/1/2", "name/01/2"]) == [first_id]
  expect ids_in(["name/1/2"]) == [Id { place: 1, token: 2 }]
}

test "painters are listed once each, in the order that they were added, by either key" {
  keys: List<Text> = ["name/10/1", "name/9/7", "progress", "progress/2/8", "progress/9/7"]
  expect ids_in(keys).map(id => id.place) == [0, 2, 9, 10]
}
