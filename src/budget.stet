// Divides the taxes among the public works, which wear out if they aren't kept up.

pub type Share = Int where 0 <= it <= 1_000_000

// Proportions, so 2 1 1 means the same as 50 25 25.
pub data Shares { instruments: Share, roads: Share, boats: Share }
  where instruments + roads + boats > 0

// An amount of money for each of the works: what's spent on it, or what it's worth.
pub data Crowns { instruments: Size, roads: Size, boats: Size }

// Rounds the running totals and not the parts, so that no crown is lost to rounding.
pub fn Shares.divide(self, taxes: Size) -> Crowns {
  claim result.instruments + result.roads + result.boats == taxes

  // Each part is less than a crown from its exact share, so a share of nothing gets nothing.
  spec whole = @instruments + @roads + @boats
  claim (result.instruments * whole - taxes * @instruments).abs() < whole
  claim (result.roads * whole - taxes * @roads).abs() < whole
  claim (result.boats * whole - taxes * @boats).abs() < whole

  total = @instruments + @roads + @boats
  first_cut = taxes * @instruments / total
  second_cut = taxes * (@instruments + @roads) / total
  Crowns { instruments: first_cut, roads: second_cut - first_cut, boats: taxes - second_cut }
}

// What the works are worth after a year's wear and this spending.
pub fn Crowns.renewed(self, spent: Crowns) -> Crowns {
  // Each work keeps four fifths of its worth, and gains every crown that's spent on it.
  claim result.instruments == @instruments * 4 / 5 + spent.instruments
  claim result.roads == @roads * 4 / 5 + spent.roads
  claim result.boats == @boats * 4 / 5 + spent.boats

  Crowns {
    instruments: worn(@instruments) + spent.instruments,
    roads: worn(@roads) + spent.roads,
    boats: worn(@boats) + spent.boats,
  }
}

fn worn(worth: Size) -> Size { worth * 4 / 5 }
