// Applies a merge list to a word. Of the word's adjacent pairs, the one whose merge comes first is
// joined, leftmost on a tie, until none has a merge.
import ./merges { Token }

// A token's number, which for a single byte is that byte.
type Id = Int

data Rule { rank: Size, made: Id }

pub type Tokenizer { rules: Map<(Id, Id), Rule> }

// `pairs` has the parts of each merge, in the list's order.
pub fn Tokenizer.new(pairs: [(Token, Token)]) -> Tokenizer {
  var ids = Map<Token, Id>(), rules = Map<(Id, Id), Rule>()
  for rank, (left, right) in pairs {
    parts = (id_for(edit ids, left), id_for(edit ids, right))
    _ = rules.get_or_insert(parts, Rule { rank, made: id_for(edit ids, left + right) })
  }

  Tokenizer { rules }
}

fn id_for(edit ids: Map<Token, Id>, token: Token) -> Id {
  if token is [byte] { return Int(byte) }
  next = 256 + ids.size
  ids.get_or_insert(token, next)
}

// A token of a word, which is stored at the position of its first byte.
data Piece {
  id: Id,
  previous: Int,  // Where the token before it starts, or -1.
  end: Int,
  rule: Rule? = none,  // What would join it to the token after it.
}

// A pair that could be joined when it was queued. Looking at every pair again after each join would
// take hours on a word of a megabyte.
data Candidate { rank: Size, start: Int }

fn is_sooner(a: Candidate, b: Candidate) -> Bool { (a.rank, a.start) < (b.rank, b.start) }

pub data Tokenized {
  tokens: List<[u8]>,
  joins: List<Size>,  // The rank of the merge that made each join.
}

pub fn Tokenizer.apply(self, word: [u8]) -> Tokenized {
  // A word's tokens, joined, are exactly that word.
  claim result.tokens.flat_map(token => token) == word

  var pieces =
    List.filled_by(word.size, at => Piece { id: Int(word[at]), previous: at - 1, end: at + 1 })
  var queue = Heap<Candidate>(), joins = List<Size>()
  for start in 0..word.size { @look_up_pair(edit pieces, edit queue, start) }

  while queue.pop(is_sooner) is some(candidate) {
    start = candidate.start
    rule = pieces[start].rule else continue
    if rule.rank != candidate.rank { continue }  // One of its tokens has been joined since.

    right = pieces[start].end
    end = pieces[right].end
    pieces[right].rule = none
    pieces[start].id = rule.made
    pieces[start].end = end
    if end < word.size { pieces[end].previous = start }
    joins.push(rule.rank)

    @look_up_pair(edit pieces, edit queue, start)
    previous = pieces[start].previous
    if previous >= 0 { @look_up_pair(edit pieces, edit queue, previous) }
  }

  var tokens = List<[u8]>(), start = 0
  while start < word.size {
    tokens.push(word[start..pieces[start].end])
    start = pieces[start].end
  }

  Tokenized { tokens, joins }
}

fn Tokenizer.look_up_pair(self, edit pieces: [Piece], edit queue: Heap<Candidate>, start: Int) {
  left = pieces[start]
  rule: Rule? = if pieces.get(left.end) is some(right) {
    @rules.get((left.id, right.id))
  } else {
    none
  }

  pieces[start].rule = rule
  if rule is some(found) { queue.push(Candidate { rank: found.rank, start }, is_sooner) }
}
