test "each merge has a line with its rank, its parts and its count" {
  text =
    render([Merge(" ", "t", "1234", ""), Merge("#", "\n", none, ""), Merge("日本", "x", "0", "")])
  expect text.lines().last_items(4) == [
    "# rank  left              right                 fired",
    "     0  ␣                 t                      1234",
    `     1  #                 \n                        -`,
    "     2  日本              x                         0",
  ]
}
