// Tries a merge list on the user's sample of text.
import ./merges { Merge, Token, is_same_list }
import ./plain_text { is_word }
import ./spelling
import ./tokenizer { Tokenizer }
import ./words

const max_example_characters = 40

pub type Word = List<u8> where it.size > 0

// How often each word occurs.
pub data Sample { counts: Map<Word, Int> = Map() }

pub fn Sample.add(edit self, text: [u8]) {
  for word in words.split(text) { @counts.increment(word) }
}

// How often a merge was used, and the start of the word that gave most of those uses.
pub type Use { pub readonly count: Int, pub readonly example: Text }
  claim is_word(@example)

// One of the sample's words, how often it occurs, and its tokens.
pub type Split { pub readonly word: [u8], pub readonly count: Int, pub readonly tokens: List<[u8]> }
  claim @tokens.flat_map(token => token) == @word

pub type Trial {
  pub readonly sample: read Sample,
  pub readonly token_count: Int,
  pub readonly splits: List<Split>,  // One for each distinct word, in the sample's order.
  pub readonly uses: List<Use?>,     // One for each merge, which is none if it's unused.
}

// A merge's uses so far, and the word that has given most of them.
data Tally { count: Int = 0, best_count: Int = 0, best_word: [u8] = [] }

fn Tally.add(edit self, word: [u8], count: Int) {
  from word

  @count += count
  if count > @best_count or (count == @best_count and word < @best_word) {
    @best_count = count
    @best_word = word
  }
}

pub fn run(sample: Sample, merges: [Merge]) -> Trial {
  claim identical(result.sample, sample)

  run_pairs(sample, merges.map(merge => (merge.left, merge.right)))
}

fn run_pairs(sample: Sample, pairs: [(Token, Token)]) -> Trial {
  from sample

  rules = Tokenizer(pairs)
  var tallies = List.filled(pairs.size, Tally {}), splits = List<Split>()
  for word, count in sample.counts {
    done = rules.apply(word)
    splits.push(Split { word, count, tokens: take done.tokens })
    for joins in done.joins.sorted().chunks_by(rank => rank) {
      tallies[joins[0]].add(word, joins.size * count)
    }
  }

  token_count = splits.sum(split => split.tokens.size * split.count)
  Trial { sample, token_count, splits, uses: tallies.map(tally => use_in(tally)) }
}

// A list that's read back from its file gives the sample as many tokens as the one that was
// written.
pub proof fn only_parts_matter(sample: Sample, written: [Merge], read_back: [Merge]) {
  require is_same_list(written, read_back)
  claim if run(sample, written) returns after {
    if run(sample, read_back) returns before { before.token_count == after.token_count }
  }
}

fn use_in(tally: Tally) -> Use? {
  if tally.best_word.is_empty() { return none }
  Use { count: tally.count, example: example_of(tally.best_word) }
}

// Spells the word's first characters as a token is spelled. A byte that isn't UTF-8 counts as one.
fn example_of(word: [u8]) -> Text {
  proved require not word.is_empty()
  claim is_word(result)

  var end = 0, characters = 0
  while end < word.size and characters < max_example_characters {
    end += if word.decode_char(end) is some((_, size)) { size } else { 1 }
    characters += 1
  }

  start = spelling.readable(word[..end])
  if end < word.size { "{start}…" } else { start }
}
