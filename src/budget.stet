// Divides the taxes among the relief chest and the public works, which wear out unless kept up.

pub type Share = Int where 0 <= it <= 1_000_000

// Proportions, so 2 1 1 means the same as 50 25 25.
pub data Shares { instruments: Share, roads: Share, boats: Share, chest: Share = 0 }
  where instruments + roads + boats + chest > 0

// What each of the works is worth.
pub data Worth { instruments: Size, roads: Size, boats: Size }

// Where one year's taxes go.
pub data Spending { instruments: Size, roads: Size, boats: Size, chest: Size }

// Rounds the running totals and not the parts, so that no crown is lost to rounding.
pub fn Shares.divide(self, taxes: Size) -> Spending {
  claim result.instruments + result.roads + result.boats + result.chest == taxes

  // Each part is less than a crown from its exact share, so a share of nothing gets nothing.
  spec whole = @instruments + @roads + @boats + @chest
  claim (result.instruments * whole - taxes * @instruments).abs() < whole
  claim (result.roads * whole - taxes * @roads).abs() < whole
  claim (result.boats * whole - taxes * @boats).abs() < whole
  claim (result.chest * whole - taxes * @chest).abs() < whole

  total = @instruments + @roads + @boats + @chest
  first_cut = taxes * @instruments / total
  second_cut = taxes * (@instruments + @roads) / total
  third_cut = taxes * (@instruments + @roads + @boats) / total
  Spending {
    instruments: first_cut,
    roads: second_cut - first_cut,
    boats: third_cut - second_cut,
    chest: taxes - third_cut,
  }
}

// What the works are worth after a year's wear and this spending.
pub fn Worth.renewed(self, spent: Spending) -> Worth {
  // Each work keeps four fifths of its worth, and gains every crown that's spent on it.
  claim result.instruments == @instruments * 4 / 5 + spent.instruments
  claim result.roads == @roads * 4 / 5 + spent.roads
  claim result.boats == @boats * 4 / 5 + spent.boats

  Worth {
    instruments: worn(@instruments) + spent.instruments,
    roads: worn(@roads) + spent.roads,
    boats: worn(@boats) + spent.boats,
  }
}

fn worn(worth: Size) -> Size { worth * 4 / 5 }
