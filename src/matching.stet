// Pairs items from main's side with items from yours, each at most once. Only this module can make
// a pair, so no guess about a rename can use a test twice.
import ./likeness

pub type Matching { pub readonly to_yours: List<Size?>, pub readonly to_main: List<Size?> }
  // Each item's partner has that item as its own partner.
  claim every main, partner in @to_yours {
    if partner is some(yours) { yours < @to_main.size and @to_main[yours] == main }
  }
  claim every yours, partner in @to_main {
    if partner is some(main) { main < @to_yours.size and @to_yours[main] == yours }
  }

pub fn Matching.new(main_count: Size, your_count: Size) -> Matching {
  Matching { to_yours: List.filled(main_count, none), to_main: List.filled(your_count, none) }
}

// Every pair that `earlier` had is still here.
pub spec fn Matching.extends(self, earlier: Matching) -> Bool {
  @to_yours.size == earlier.to_yours.size
    and @to_main.size == earlier.to_main.size
    and every main, partner in earlier.to_yours { partner is none or @to_yours[main] == partner }
}

pub fn Matching.link(edit self, main: Size, yours: Size) {
  require main < @to_yours.size and @to_yours[main] is none
  require yours < @to_main.size and @to_main[yours] is none

  @to_yours[main] = yours
  @to_main[yours] = main
}

// Adds the pairs that were found among some of the items. The lists give those items' positions.
pub fn Matching.link_all(edit self, found: Matching, main_items: [Size], your_items: [Size]) {
  require found.to_yours.size == main_items.size and found.to_main.size == your_items.size
  claim @extends(old self)
  claim every main, partner in found.to_yours {
    if partner is some(yours) {
      main_items[main] < @to_yours.size and @to_yours[main_items[main]] == your_items[yours]
    }
  }

  for main, yours in found.to_yours { @link(main_items[main], your_items[yours else continue]) }
}

// Pairs two free items if they have the same key, and no other item on either side has it. Each
// list has a key for every item of its side, or none for an item that's to be left alone.
pub fn Matching.link_by_key<K: Key + Copy>(edit self, main_keys: [K?], your_keys: [K?]) {
  require main_keys.size == @to_yours.size and your_keys.size == @to_main.size
  claim @extends(old self)
  claim every main, partner in @to_yours {
    if partner is some(yours) {
      (old @to_yours)[main] == yours
        or (your_keys[yours] == main_keys[main]
          and is_sole_owner(main_keys, main)
          and is_sole_owner(your_keys, yours))
    }
  }

  claim every main, key in main_keys {
    every yours in 0..your_keys.size {
      if your_keys[yours] == key
          and is_sole_owner(main_keys, main)
          and is_sole_owner(your_keys, yours)
          and (old @to_yours)[main] is none
          and (old @to_main)[yours] is none {
        @to_yours[main] == yours
      }
    }
  }

  your_owners = sole_owners(your_keys)
  main_owners = sole_owners(main_keys)
  for key, owner in main_owners {
    invariant @extends(old self)
    invariant every at, partner in @to_yours {
      if partner is some(other) {
        (old @to_yours)[at] == other
          or (your_keys[other] == main_keys[at]
            and is_sole_owner(main_keys, at)
            and is_sole_owner(your_keys, other))
      }
    }

    invariant every at in 0..main_keys.size {
      every other in 0..your_keys.size {
        if main_keys[at] is some(done)
            and not _rest.has(done)
            and your_keys[other] == main_keys[at]
            and is_sole_owner(main_keys, at)
            and is_sole_owner(your_keys, other) {
          @to_yours[at] is not none or @to_main[other] is not none
        }
      }
    }

    main = owner else continue
    some(some(yours)) = your_owners.get(key) else continue
    if @to_yours[main] is none and @to_main[yours] is none { @link(main, yours) }
  }
}

pub spec fn is_sole_owner<K: Exact + Equal>(keys: [K?], at: Int) -> Bool {
  0 <= at < keys.size
    and keys[at] is not none
    and every other, key in keys { other == at or key != keys[at] }
}

// Maps each key to its position, or to none if it appears more than once.
fn sole_owners<K: Key + Copy>(keys: [K?]) -> Map<K, Size?> {
  claim every key, owner in result {
    if owner is some(at) { is_sole_owner(keys, at) and keys[at] == some(key) }
  }

  claim every at in 0..keys.size {
    if keys[at] is some(key) and is_sole_owner(keys, at) {
      result.get(key) is some(some(owner)) and owner == at
    }
  }

  var owners = Map<K, Size?>()
  for position, optional_key in keys {
    invariant every seen, _ in owners {
      any at in 0..position { keys[at] == some(seen) }
    }

    invariant every at in 0..position {
      if keys[at] is some(seen) {
        owners.get(seen) is some(owner) and (owner is none or owner == at)
      }
    }

    key = optional_key else continue
    owners[key] = if owners.has(key) { none } else { position }
  }

  owners
}

// Pairs two free items if they share enough words, and each is more like the other than like any
// other free item. A tie pairs nothing. The functions are given an item's position.
pub fn Matching.link_by_words(
  edit self,
  main_words: fn(Size) -> Set<Text>,
  your_words: fn(Size) -> Set<Text>,
) {
  claim @extends(old self)

  free_main = free_items(@to_yours)
  free_yours = free_items(@to_main)
  if free_main.is_empty() or free_yours.is_empty() { return }
  for (main, yours) in likeness.best_pairs(free_main.map(main_words), free_yours.map(your_words)) {
    @link(free_main[main], free_yours[yours])
  }
}

// Pairs the free items in order, but only if both sides have as many.
pub fn Matching.link_in_order(edit self) {
  claim @extends(old self)

  free_main = free_items(@to_yours)
  free_yours = free_items(@to_main)
  if free_main.size != free_yours.size { return }
  for index, main in free_main { @link(main, free_yours[index]) }
}

fn free_items(partners: [Size?]) -> List<Size> {
  var free = List<Size>()
  for position, partner in partners {
    if partner is none { free.push(position) }
  }

  free
}
