// Merge lists for the tests of several modules.
import ./merges { Merge, MergeList }

// Reads pairs such as "a b, ab c". Each merge fired 100 times, less its rank.
pub fn merges_of(pairs: Str) -> List<Merge> {
  var found = List<Merge>()
  for pair in pairs.split(',') {
    [left, right] = pair.words().list() else continue
    count = "{100 - found.size}"
    found.push(Merge(left, right, count, "{left} {right} {count}\n"))
  }

  found
}

pub fn list_of(pairs: Str) -> MergeList { MergeList.checked(merges_of(pairs)) }

pub type Letter = a | b | c

pub fn spelled(letters: [Letter]) -> Text { letters.map(letter => letter.name).join("") }

// Each pick chooses two tokens that exist by then. With so few letters, a pair is often repeated,
// and a token often has two makers.
pub fn list_from(picks: [(u8, u8)]) -> MergeList {
  var tokens: List<Text> = ["a", "b", "c"], pairs = List<Text>()
  for (first, second) in picks {
    (left, right) = (tokens[Int(first) % tokens.size], tokens[Int(second) % tokens.size])
    pairs.push("{left} {right}")
    if left.size + right.size <= 4 { tokens.push_unique(left + right) }
  }

  list_of(pairs.first_items(100).join(","))
}

// A slow model of the tokenizer: it joins the adjacent pair whose merge comes first, leftmost on a
// tie, until there's none. It returns the word's tokens, and the rank of each join.
pub fn plain_tokens(word: [u8], list: [Merge]) -> (List<List<u8>>, List<Size>) {
  var tokens: List<List<u8>> = word.map(byte => concat([[byte]])), joins = List<Size>()
  loop {
    var possible = List<(Size, Int)>()
    for rank, merge in list {
      for at in 1..tokens.size {
        if tokens[at - 1] == merge.left and tokens[at] == merge.right { possible.push((rank, at)) }
      }
    }

    (rank, at) = possible.min() else return (tokens, joins)
    right = tokens.remove(at)
    tokens[at - 1].extend(right)
    joins.push(rank)
  }
}
