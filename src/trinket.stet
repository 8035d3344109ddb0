// The weight of any number of trinkets.
pub type Grams = Int where it >= 1

// The weight of one. It's limited because a vector of totals takes a bit for each gram.
pub type TrinketGrams = Int where 1 <= it <= 100_000

// How wide one is, in millimetres.
pub type Width = Int where 1 <= it <= 10_000

// The name and width are kept by the drawer, so that a trinket is small and quick to move.
pub data Trinket { name_at: Size, grams: TrinketGrams }

pub fn weigh(group: [Trinket]) -> Int {
  proved require weight(group) <= Int.max_value()
  claim result == weight(group)

  group.sum(trinket => trinket.grams)
}

// What a group really weighs, for claims to go by.
pub spec fn weight(group: [Trinket]) -> Int { group.sum(trinket => trinket.grams) }
