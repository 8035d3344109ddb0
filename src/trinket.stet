pub type Grams = Int where it >= 1

// The name is kept by the drawer, so that a trinket is small and quick to move.
pub data Trinket { name_at: Size, grams: Grams }

pub fn weigh(group: [Trinket]) -> Int {
  proved require weight(group) <= Int.max_value()
  claim result == weight(group)

  group.sum(trinket => trinket.grams)
}

// What a group really weighs, for claims to go by.
pub spec fn weight(group: [Trinket]) -> Int { group.sum(trinket => trinket.grams) }
