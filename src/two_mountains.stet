// Proves that what's underground stays there. Each proof plays the same council or week under two
// mountains that look alike from the surface, and shows that nobody could tell them apart. Nothing
// calls them. The claims on `advance` keep it from reaching the islanders in any other way.
part of game

// Whether the two games differ only in their volcanoes, and in what the instruments have recorded.
fn is_same_term(one: Game, other: Game) -> Bool {
  one.seed == other.seed
    and one.date == other.date
    and one.island == other.island
    and one.worth == other.worth
    and one.chest == other.chest
    and one.shares == other.shares
    and one.notices == other.notices
    and one.has_ever_pledged == other.has_ever_pledged
}

// Whether both rumbles give the islanders the same week to live through. Their magma, their later
// weeks and the depth at which they stall may differ in any way.
spec fn feel_alike(one: Rumble, other: Rumble, index: Size) -> Bool {
  if index >= one.weeks.size or index >= other.weeks.size { return false }
  is_last = index + 1 == one.weeks.size
  both_stall = one.ending is :stalled(_) and other.ending is :stalled(_)
  one.season == other.season
    and one.weeks[index].shaking == other.weeks[index].shaking
    and is_last == (index + 1 == other.weeks.size)
    and (not is_last or both_stall or one.ending == other.ending)
}

spec fn this_year(game: Game) -> Rumble? { game.volcano.years[game.date.year - 1].rumble }

// At a council, all that shows of the mountain is whether a rumble follows.
pub fn a_council_goes_by_the_surface(edit one: Game, edit other: Game) -> Bool {
  proved require is_same_term(one, other) and one.chronicle == other.chronicle
  proved require one.date.turn is :council
  proved require (this_year(one) is none) == (this_year(other) is none)
  claim result

  one.hold_council()
  other.hold_council()
  is_same_term(one, other) and one.chronicle == other.chronicle
}

// Nothing that's underground changes what a household does, or what it thinks of the mayor.
pub fn households_go_by_the_surface(edit one: Game, edit other: Game, index: Size) -> Bool {
  proved require is_same_term(one, other) and one.date.turn == :week(index)
  proved require this_year(one) is some(a)
    and this_year(other) is some(b)
    and feel_alike(a, b, index)
  claim result

  one.pass_week(index)
  other.pass_week(index)
  is_same_term(one, other)
}

// The chronicle learns no more of what's underground than the instruments said.
pub fn the_chronicle_goes_by_the_readings(edit one: Game, edit other: Game, index: Size) -> Bool {
  proved require is_same_term(one, other) and one.date.turn == :week(index)
  proved require this_year(one) is some(a)
    and this_year(other) is some(b)
    and feel_alike(a, b, index)
    and instruments.measure(a.weeks[index], one.worth.instruments)
      == instruments.measure(b.weeks[index], one.worth.instruments)
  proved require one.chronicle == other.chronicle
  claim result

  // This step keeps the proof quick.
  prove bulletin(one.rumble(), index, one.worth.instruments)
    == bulletin(other.rumble(), index, other.worth.instruments)

  one.pass_week(index)
  other.pass_week(index)
  one.chronicle == other.chronicle
}
