test "a picture reads back as it was drawn" {
  picture: List<Text> = ["##.", ".#."]
  expect Grid.parse(picture).picture() == picture
  expect Grid.parse(picture).transposed().picture() == ["#.", "##", ".."]
}

test "a picture has to be a rectangle of '#' and '.'" {
  expect Grid.parse([]) fails :empty
  expect Grid.parse([""]) fails :empty
  expect Grid.parse(["#.", "#"]) fails :uneven(1)
  expect Grid.parse(["#.", "#.#"]) fails :uneven(1)
  expect Grid.parse(["#.", "..", "ɔ"]) fails :bad_cell(2)
}
