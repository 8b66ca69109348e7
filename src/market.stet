// The summer's markets. Ice fetches more as the summer goes on, if it lasts.

// The price is in coins for each kilogram, and each buyer takes one block.
pub table Market | title: Str   | price: Size | buyers_per_player: Size {
  early_may      | "Early May"  | 2           | 1
  late_may       | "Late May"   | 3           | 2
  early_june     | "Early June" | 4           | 2
  late_june      | "Late June"  | 5           | 2
  early_july     | "Early July" | 7           | 3
  late_july      | "Late July"  | 9           | 3
}

pub fn Market.next(self) -> Market? { Market.all.get(Int(self) + 1) }
