import ./review
import ./merges { MergeList }
import ./test_lists { Letter, list_from, list_of, plain_tokens, spelled }
import ./trial { Sample }

fn report_for(pairs: Str, order: [Size]) -> List<Text> {
  list = list_of(pairs)
  render(list.merges, review.decide(list, order)).lines().map(line => copy line)
}

test "each merge that goes is listed, with the merges that it was built on" {
  expect report_for("a b, c d, ab e, abe cd, e f", [4, 2, 3]) == [
    "5 merges: 2 deleted, 2 removed by the cascade, 1 kept in the same order.",
    "",
    "Deleted by you:",
    "# rank  left              right                 fired",
    "     0  a                 b                       100",
    "     1  c                 d                        99",
    "",
    "Removed by the cascade:",
    "# rank  left              right                 fired",
    "     2  ab                e                        98  built on ab from deleted merge 0",
    "     3  abe               cd                       97  built on abe from removed merge 2 and cd from deleted merge 1",
  ]
}

test "with nothing removed, there's only the summary" {
  expect report_for("a b", [0])
    == ["1 merge: 0 deleted, 0 removed by the cascade, 1 kept in the same order."]
  expect report_for("a b, c d", [1, 0])
    == ["2 merges: 0 deleted, 0 removed by the cascade, 2 kept in a new order."]
}

test "the user is told when a deleted merge's token lives on" {
  expect report_for("a b, b c, ab c, a bc, abc d", [0, 1, 3, 4])[4..]
    == ["     2  ab                c                        98  merge 3 still makes abc"]
}

test "a reason names the first maker of a part that has lost both" {
  expect report_for("a b, b c, ab c, a bc, abc abc", [1, 2, 4]).last_items(2) == [
    "     2  ab                c                        98  built on ab from deleted merge 0",
    "     4  abc               abc                      96  built on abc from removed merge 2",
  ]
}

test "the percentage rounds halves away from zero, and its sign is that of the change" {
  expect percent_change(18, 20) == "+11.1%" and percent_change(11, 9) == "-18.2%"
  expect percent_change(2000, 2001) == "+0.1%" and percent_change(2000, 1999) == "-0.1%"
  expect percent_change(2001, 2002) == "+0.0%" and percent_change(2001, 2000) == "-0.0%"
  expect percent_change(16, 17) == "+6.3%" and percent_change(16, 15) == "-6.3%"
  expect percent_change(7, 7) == "+0.0%" and percent_change(0, 0) == "+0.0%"
  expect percent_change(1, 16) == "+1,500.0%"
}

fn report_on_sample(list: MergeList, outcome: Outcome, text: Str) -> List<Text> {
  var sample = Sample {}
  sample.add(text)
  (before, after) = (trial.run(sample, list.merges), trial.run(sample, outcome.survivors.merges))
  render(list.merges, outcome, effect.of(before, after, outcome)).lines().map(line => copy line)
}

fn tried(pairs: Str, order: [Size], text: Str) -> List<Text> {
  list = list_of(pairs)
  report_on_sample(list, review.decide(list, order), text)[1..]
}

test "a word whose tokens differ is listed even if their number doesn't, after those whose does" {
  expect tried("a b, b c, x y", [1, 0], "abc,abc,abc,xy,ab").last_items(3) == [
    "Words that split differently (2 of 2):",
    "        1×  xy  ->  x y",
    "        3×  ab c  ->  a bc",
  ]
}

test "a merge is no longer used once another with the same parts is moved above it" {
  expect tried("a b, a b, c d, c d", [3, 2, 1, 0], "ab,".repeat(1000) + "cd") == [
    "Tokens in the sample: 2,001 before, 2,001 after (+0.0%).",
    "",
    "Kept, but no longer used:",
    "# rank  left              right                 fired",
    "     0  a                 b                       100  was used 1,000",
    "     2  c                 d                        98  was used 1",
  ]
}

test "the number of words that split differently has commas" {
  text = List.filled_by(1001, size => "ab" + "c".repeat(size)).join(",")
  expect tried("a b", [], text).has("Words that split differently (20 of 1,001):")
}

// A slow model of the report's last two sections, which are about the sample.
fn plain_sections(list: MergeList, kept: [Size], words: [Text]) -> List<Text> {
  survivors = kept.map(rank => list.merges[rank])
  var lines = List<Text>(), idle = List<Text>(), changes = List<(Int, Text, Text)>()
  for rank in kept.sorted() {
    before = words.sum(word => plain_tokens(word, list.merges).1.count(join => join == rank))
    is_used = words.any(word => plain_tokens(word, survivors).1.any(join => kept[join] == rank))
    if before > 0 and not is_used {
      idle.push(
        "{listing.line_for(rank, list.merges[rank], none)}  was used {before.with_commas()}"
      )
    }
  }

  for word in Set.of(words) {
    before = plain_tokens(word, list.merges).0.map(token => token.utf8_lossy())
    after = plain_tokens(word, survivors).0.map(token => token.utf8_lossy())
    count = words.count(other => other == word)
    line = "{"{count}".pad_start(9)}×  {before.join(" ")}  ->  {after.join(" ")}"
    if before != after {
      changes.push((-(after.size - before.size).abs() * count, word, line))
    }
  }

  if not idle.is_empty() {
    lines += ["", "Kept, but no longer used:", listing.headings] + idle
  }

  if not changes.is_empty() {
    lines += ["", "Words that split differently ({min(changes.size, 20)} of {changes.size}):"]
    lines += changes.sorted().first_items(20).map(change => change.2)
  }

  lines
}

test "a sample adds what a plain model says to the report, and changes nothing else in it" (
  picks: [(u8, u8); 8],
  places: [u8?; 8],
  spellings: [([Letter; 5], u8); 40],
) {
  list = list_from(picks)
  ranks: [Size; 8] = [0, 1, 2, 3, 4, 5, 6, 7]
  var order = ranks.filter(rank => places[rank] is not none).sorted_by(rank => places[rank] else 0)

  // If that order is refused, the same merges are deleted and none is moved.
  outcome = review.decide(list, order) catch _ {
    order.sort()
    review.decide(list, order)
  }

  kept = order.filter(rank => outcome.fates[rank] == :kept)
  words = spellings.map(((letters, size)) => spelled(letters[..1 + size % 5]))
  before = words.sum(word => plain_tokens(word, list.merges).0.size + 1)
  after = words.sum(word => plain_tokens(word, outcome.survivors.merges).0.size + 1)
  totals = "Tokens in the sample: {before} before, {after} after ({percent_change(before, after)})."
  plain = render(list.merges, outcome).lines().map(line => copy line)
  expect report_on_sample(list, outcome, words.join("\n") + "\n")
    == [plain[0], totals] + plain[1..] + plain_sections(list, kept, words)
}
