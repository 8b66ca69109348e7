// The summer's markets. Ice fetches more as the summer goes on, if it lasts.
import ./players { PlayerCount }

// The price is in coins for each kilogram.
pub table Market | title: Str   | price: Size {
  early_may      | "Early May"  | 2
  late_may       | "Late May"   | 3
  early_june     | "Early June" | 4
  late_june      | "Late June"  | 5
  early_july     | "Early July" | 7
  late_july      | "Late July"  | 9
}

pub fn Market.next(self) -> Market? { Market.all.get(Int(self) + 1) }

// Each buyer takes one block. There are fewer of them than workers, so holding back has a risk.
pub fn buyers_for(players: PlayerCount) -> Size { 2 * players }
