// Finds the sets of words that are most alike.

// Likeness is the share of all the words that both sets have, in thousandths.
const least_likeness = 600

// A word that more sets than this have is too common to suggest a pair, though it still counts
// toward one that another word suggests. Without this, a mass rename would take quadratic time.
const common_word_count = 100

// `partner` is none if there's a tie.
data Best { likeness: Int = 0, partner: Size? = none }

fn Best.offer(edit self, likeness: Int, partner: Size) {
  if likeness > @likeness {
    self = Best { likeness, partner }
  } else if likeness == @likeness {
    @partner = none
  }
}

// Returns the positions of each two sets that are alike enough, and are each other's only best.
pub fn best_pairs(left: [Set<Text>], right: [Set<Text>]) -> List<(Size, Size)> {
  var holders = Map<Text, List<Size>>()
  for position, words in right {
    for word in words { holders.get_or_insert(word, []).push(position) }
  }

  holders.retain((_, positions) => positions.size <= common_word_count)

  var left_bests = List.filled(left.size, Best {}), right_bests = List.filled(right.size, Best {})
  for position, words in left {
    var candidates = Set<Size>()
    for word in words { candidates.extend(holders.get(word) else continue) }
    for candidate in candidates {
      likeness = likeness_of(words, right[candidate])
      if likeness < least_likeness { continue }
      left_bests[position].offer(likeness, candidate)
      right_bests[candidate].offer(likeness, position)
    }
  }

  var pairs = List<(Size, Size)>()
  for position, best in left_bests {
    partner = best.partner else continue
    if right_bests[partner].partner == position { pairs.push((position, partner)) }
  }

  pairs
}

// The sets have at least one word in common.
fn likeness_of(left: Set<Text>, right: Set<Text>) -> Int {
  2000 * left.count(word => right.has(word)) / (left.size + right.size)
}
