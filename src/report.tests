import ./review
import ./samples { list_of }

fn report_for(pairs: Str, order: [Size]) -> List<Text> {
  list = list_of(pairs)
  render(list.merges, review.decide(list, order)).lines().map(line => copy line)
}

test "each merge that goes is listed, with the merges that it was built on" {
  expect report_for("a b, c d, ab e, abe cd, e f", [4, 2, 3]) == [
    "5 merges: 2 deleted, 2 removed by the cascade, 1 kept in the same order.",
    "",
    "Deleted by you:",
    "# rank  left              right                 fired",
    "     0  a                 b                       100",
    "     1  c                 d                        99",
    "",
    "Removed by the cascade:",
    "# rank  left              right                 fired",
    "     2  ab                e                        98  built on ab from deleted merge 0",
    "     3  abe               cd                       97  built on abe from removed merge 2 and cd from deleted merge 1",
  ]
}

test "with nothing removed, there's only the summary" {
  expect report_for("a b", [0])
    == ["1 merge: 0 deleted, 0 removed by the cascade, 1 kept in the same order."]
  expect report_for("a b, c d", [1, 0])
    == ["2 merges: 0 deleted, 0 removed by the cascade, 2 kept in a new order."]
}

test "the user is told when a deleted merge's token lives on" {
  expect report_for("a b, b c, ab c, a bc, abc d", [0, 1, 3, 4])[4..]
    == ["     2  ab                c                        98  merge 3 still makes abc"]
}

test "a reason names the first maker of a part that has lost both" {
  expect report_for("a b, b c, ab c, a bc, abc abc", [1, 2, 4]).last_items(2) == [
    "     2  ab                c                        98  built on ab from deleted merge 0",
    "     4  abc               abc                      96  built on abc from removed merge 2",
  ]
}

test "the percentage rounds halves away from zero, and its sign is that of the change" {
  expect percent_change(18, 20) == "+11.1%" and percent_change(11, 9) == "-18.2%"
  expect percent_change(2000, 2001) == "+0.1%" and percent_change(2000, 1999) == "-0.1%"
  expect percent_change(2001, 2002) == "+0.0%" and percent_change(2001, 2000) == "-0.0%"
  expect percent_change(16, 17) == "+6.3%" and percent_change(16, 15) == "-6.3%"
  expect percent_change(7, 7) == "+0.0%" and percent_change(0, 0) == "+0.0%"
  expect percent_change(1, 16) == "+1,500.0%"
}
