// Sums up a term. Since the volcano ignores the mayor, the same years can be run again without one.
import ./chronicle { Entry }
import ./game { Game }
import ./prose { heading, paragraph, people }
import ./volcano { term_years }

type Rescue = needless | most | part | little

// `unwarned_dead` is how many would have died under a mayor who never said a word.
fn rescue(dead: Int, unwarned_dead: Int) -> Rescue {
  if dead == 0 and unwarned_dead == 0 { return :needless }
  if 4 * dead <= unwarned_dead { return :most }
  if 3 * dead <= 2 * unwarned_dead { :part } else { :little }
}

table epithet(rescue: Rescue, has_cried_wolf: Bool) -> Str {
  :needless | false => "the Lucky"
  :most     | false => "the Shepherd, who knew when to speak"
  :part     | false => "the Diligent, who was nearly in time"
  :little   | false => "the Sleeper, who kept the peace of the graveyard"
  :most     | true  => "the Bell Ringer, who saved the island and wore it out"
  _         | true  => "the Mayor Who Cried Wolf"
}

// A term in which this many people leave for good has had too many alarms.
const exodus = 75

fn decisions_in(chronicle: [Entry]) -> Int {
  chronicle.count(entry => entry.event is :spent(_) | :rumbled(_))
}

// The same island after as many turns, with equal shares and no warnings.
fn unwarned_twin(game: Game) -> Game {
  var twin = Game(game.seed)
  for _ in 0..decisions_in(game.chronicle) { twin.advance() }
  twin
}

pub fn write(game: Game) -> Text {
  twin = unwarned_twin(game)
  census = game.island.census()
  unwarned_dead = twin.island.census().dead
  toll = "In your time the mountain killed {people(census.dead)}, and {census.emigrated} left for "
    + "good. Under a mayor who gave no warnings, it would have killed {unwarned_dead}."

  // Only the last turn of the last year ends the twin's term.
  legacy = if twin.is_over() {
    title = epithet(rescue(census.dead, unwarned_dead), census.emigrated >= exodus)
    "After {term_years} years, the island remembers you as {title}."
  } else {
    "You resigned in year {game.date.year}, too soon to earn a name."
  }

  heading("The verdict")
    + paragraph(toll)
    + "\n"
    + paragraph(legacy)
    + "\nTo face this same mountain again, start with --seed {game.seed}.\n"
}
