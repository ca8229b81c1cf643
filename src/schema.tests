test "a field can't be listed twice, in one group or in two" {
  title = Field { name: "title" }
  expect Schema([[title], [Field { name: "note" }, title]]) fails RepeatedField { name: "title" }
  expect Schema([[title, title]]) fails RepeatedField { name: "title" }
}
