import ./review
import ./samples { list_of }

fn report_for(pairs: Str, order: [Size]) -> List<Text> {
  list = list_of(pairs)
  render(list.merges, review.decide(list, order)).lines().map(line => copy line)
}

test "each merge that goes is listed, with the merges that it was built on" {
  expect report_for("a b, c d, ab e, abe cd, e f", [4, 2, 3]) == [
    "5 merges: 2 deleted, 2 removed by the cascade, 1 kept in the same order.",
    "",
    "Deleted by you:",
    "# rank  left              right                 fired",
    "     0  a                 b                       100",
    "     1  c                 d                        99",
    "",
    "Removed by the cascade:",
    "# rank  left              right                 fired",
    "     2  ab                e                        98  built on ab from deleted merge 0",
    "     3  abe               cd                       97  built on abe from removed merge 2 and cd from deleted merge 1",
  ]
}

test "with nothing removed, there's only the summary" {
  expect report_for("a b", [0])
    == ["1 merge: 0 deleted, 0 removed by the cascade, 1 kept in the same order."]
  expect report_for("a b, c d", [1, 0])
    == ["2 merges: 0 deleted, 0 removed by the cascade, 2 kept in a new order."]
}

test "the user is told when a deleted merge's token lives on" {
  expect report_for("a b, b c, ab c, a bc, abc d", [0, 1, 3, 4])[4..]
    == ["     2  ab                c                        98  merge 3 still makes abc"]
}

test "a reason names the first maker of a part that has lost both" {
  expect report_for("a b, b c, ab c, a bc, abc abc", [1, 2, 4]).last_items(2) == [
    "     2  ab                c                        98  built on ab from deleted merge 0",
    "     4  abc               abc                      96  built on abc from removed merge 2",
  ]
}
