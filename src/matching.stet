// Pairs items from main's side with items from yours, each at most once. Only this module can make
// a pair, so no guess about a rename can use a test twice.
import ./likeness

pub type Matching { pub readonly to_yours: List<Size?>, pub readonly to_main: List<Size?> }
  // Each item's partner has that item as its own partner.
  claim every main, partner in @to_yours {
    if partner is some(yours) { yours < @to_main.size and @to_main[yours] == main }
  }
  claim every yours, partner in @to_main {
    if partner is some(main) { main < @to_yours.size and @to_yours[main] == yours }
  }

pub fn Matching.new(main_count: Size, your_count: Size) -> Matching {
  Matching { to_yours: List.filled(main_count, none), to_main: List.filled(your_count, none) }
}

pub fn Matching.link(edit self, main: Size, yours: Size) {
  require main < @to_yours.size and @to_yours[main] is none
  require yours < @to_main.size and @to_main[yours] is none

  @to_yours[main] = yours
  @to_main[yours] = main
}

// Adds the pairs that were found among some of the items. The lists give those items' positions.
pub fn Matching.link_all(edit self, found: Matching, main_items: [Size], your_items: [Size]) {
  for main, yours in found.to_yours { @link(main_items[main], your_items[yours else continue]) }
}

// Pairs two free items if they have the same key, and no other item on either side has it. Each
// list has a key for every item of its side, or none for an item that's to be left alone.
pub fn Matching.link_by_key<K: Key + Copy>(edit self, main_keys: [K?], your_keys: [K?]) {
  your_owners = sole_owners(your_keys)
  for key, owner in sole_owners(main_keys) {
    main = owner else continue
    some(some(yours)) = your_owners.get(key) else continue
    if @to_yours[main] is none and @to_main[yours] is none { @link(main, yours) }
  }
}

// Maps each key to its position, or to none if it appears more than once.
fn sole_owners<K: Key + Copy>(keys: [K?]) -> Map<K, Size?> {
  var owners = Map<K, Size?>()
  for position, optional_key in keys {
    key = optional_key else continue
    owners[key] = if owners.has(key) { none } else { position }
  }

  owners
}

// Pairs two free items if they share enough words, and each is more like the other than like any
// other free item. A tie pairs nothing. The functions are given an item's position.
pub fn Matching.link_by_words(
  edit self,
  main_words: fn(Size) -> Set<Text>,
  your_words: fn(Size) -> Set<Text>,
) {
  free_main = free_items(@to_yours)
  free_yours = free_items(@to_main)
  if free_main.is_empty() or free_yours.is_empty() { return }
  for (main, yours) in likeness.best_pairs(free_main.map(main_words), free_yours.map(your_words)) {
    @link(free_main[main], free_yours[yours])
  }
}

// Pairs the free items in order, but only if both sides have as many.
pub fn Matching.link_in_order(edit self) {
  free_main = free_items(@to_yours)
  free_yours = free_items(@to_main)
  if free_main.size != free_yours.size { return }
  for index, main in free_main { @link(main, free_yours[index]) }
}

fn free_items(partners: [Size?]) -> List<Size> {
  var free = List<Size>()
  for position, partner in partners {
    if partner is none { free.push(position) }
  }

  free
}
