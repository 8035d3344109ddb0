pub type Grams = Int where it >= 1

pub data Trinket { name: Text, grams: Grams }

pub fn weigh(group: [Trinket]) -> Int { group.sum(trinket => trinket.grams) }
