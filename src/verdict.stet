// Sums up a term. Since the volcano ignores the mayor, the same years can be run again without one.
import ./chronicle { Entry }
import ./game { Game }
import ./island { Census }
import ./prose { crowns, heading, paragraph, people }
import ./volcano { term_years }

type Rescue = needless | most | part | little

// `unwarned_dead` is how many would have died under a mayor who never said a word.
fn rescue(dead: Int, unwarned_dead: Int) -> Rescue {
  if dead == 0 and unwarned_dead == 0 { return :needless }
  if 4 * dead <= unwarned_dead { return :most }
  if 3 * dead <= 2 * unwarned_dead { :part } else { :little }
}

table Title    | words: Str {
  lucky        | "the Lucky"
  shepherd     | "the Shepherd, who knew when to speak"
  diligent     | "the Diligent, who was nearly in time"
  well_meaning | "the Well-Meaning, who spoke but saved too few"
  sleeper      | "the Sleeper, who kept the peace of the graveyard"
  bell_ringer  | "the Bell Ringer, who saved the island and wore it out"
  cried_wolf   | "the Mayor Who Cried Wolf"
}

// How the mayor spoke, over the whole term.
type Voice = silent | warned | cried_wolf

// The whole rule for the mayor's name.
table epithet(voice: Voice, rescue: Rescue, has_anyone_died: Bool) -> Title {
  :silent     | _         | false => :lucky
  :silent     | _         | true  => :sleeper
  :warned     | :needless | _     => :lucky
  :warned     | :most     | _     => :shepherd
  :warned     | :part     | _     => :diligent
  :warned     | :little   | _     => :well_meaning
  :cried_wolf | :most     | _     => :bell_ringer
  :cried_wolf | _         | _     => :cried_wolf
}

// What the mayor said. A false alarm is a rumble that had an order and no eruption, and a pledge
// that stood for a week counts as a watch.
data Conduct { rumbles: Size = 0, false_alarms: Size = 0, has_warned: Bool = false }

fn conduct_in(chronicle: [Entry]) -> Conduct {
  // Any watch, order or pledge that the chronicle records is a warning, and nothing else is.
  claim result.has_warned == chronicle.any(entry => {
    entry.event is :rumbled(week)
      and week.responses.any(
        response => response.notice.warning is not :calm or response.notice.is_pledged
      )
  })

  var conduct = Conduct {}, has_ordered = false
  for entry in chronicle {
    match entry.event {
      :rumbled(week) => for response in week.responses {
        if not response.is_unbidden() { conduct.has_warned = true }
        if response.notice.warning is :evacuate { has_ordered = true }
      }
      :ended(outcome) => {
        conduct.rumbles += 1
        if has_ordered and outcome.eruption is none { conduct.false_alarms += 1 }
        has_ordered = false
      }
      :founded(_) | :settled(_) | :spent(_) | :slept => {}
    }
  }

  conduct
}

// A term in which this many people leave for good had no false alarm to spare.
const exodus = 75

fn voice_of(conduct: Conduct, emigrated: Size) -> Voice {
  has_cried_wolf =
    2 * conduct.false_alarms > conduct.rumbles or (conduct.false_alarms > 0 and emigrated >= exodus)
  if has_cried_wolf { :cried_wolf } else if conduct.has_warned { :warned } else { :silent }
}

fn title_for(conduct: Conduct, census: Census, unwarned_dead: Size) -> Title {
  // Whatever the mountain did, no name blames or praises the mayor for words that were never said.
  claim if result is :cried_wolf | :bell_ringer { conduct.false_alarms > 0 }
  claim if result is :shepherd | :diligent | :well_meaning { conduct.has_warned }

  // Only a mayor who never warned anyone is the Sleeper.
  claim if result is :sleeper { not conduct.has_warned }

  // No name overlooks a term of false alarms, or invents or hides a graveyard.
  claim if 2 * conduct.false_alarms > conduct.rumbles { result is :cried_wolf | :bell_ringer }
  claim if result is :sleeper | :well_meaning { census.dead > 0 }
  claim if result is :lucky { census.dead == 0 }

  epithet(voice_of(conduct, census.emigrated), rescue(census.dead, unwarned_dead), census.dead > 0)
}

fn decisions_in(chronicle: [Entry]) -> Int {
  chronicle.count(entry => entry.event is :spent(_) | :rumbled(_))
}

// The same island after as many turns, with equal shares for the works, and no warnings or pledges.
fn unwarned_twin(game: Game) -> Game {
  var twin = Game(game.seed)
  for _ in 0..decisions_in(game.chronicle) { twin.advance() }
  twin
}

fn has_used_relief(game: Game) -> Bool {
  game.has_ever_pledged
    or game.chronicle.any(entry => entry.event is :spent(spent) and spent.chest > 0)
}

fn write_relief(game: Game) -> Text {
  if not has_used_relief(game) { return "" }
  payouts = game.chronicle.filter_map(entry => if entry.event is :ended(outcome) {
    some(outcome.relief)
  } else {
    none
  })

  paid = payouts.sum(payout => payout.paid.crowns)
  unpaid = payouts.sum(payout => payout.unpaid.crowns)

  // Only a resignation in a rumble leaves anything owed.
  owed = game.island.owed()
  owing = if owed > 0 { " You resigned owing {crowns(owed)}." } else { "" }
  "\n" + paragraph(
    "You paid {crowns(paid)} in relief, let {crowns(unpaid)} go unpaid, and left "
      + "{crowns(game.chest)} in the chest.{owing}"
  )
}

pub fn write(game: Game) -> Text {
  // The name goes by this term's own chronicle.
  claim before title_for(conduct, _, _) { conduct_in(game.chronicle) returned conduct }

  twin = unwarned_twin(game)
  census = game.island.census()
  unwarned_dead = twin.island.census().dead

  // A mayor who has used the chest could take "equally" to include it.
  policy = if has_used_relief(game) {
    "among the three works, and gave no warnings or pledges"
  } else {
    "and gave no warnings"
  }

  toll = "In your time the mountain killed {people(census.dead)}, and {census.emigrated} left for "
    + "good. Under a mayor who shared the taxes equally {policy}, it would have killed "
    + "{unwarned_dead}."

  // Only the last turn of the last year ends the twin's term.
  legacy = if twin.is_over() {
    title = title_for(conduct_in(game.chronicle), census, unwarned_dead)
    "After {term_years} years, the island remembers you as {title.words}."
  } else {
    "You resigned in year {game.date.year}, too soon to earn a name."
  }

  heading("The verdict")
    + paragraph(toll)
    + write_relief(game)
    + "\n"
    + paragraph(legacy)
    + "\nTo face this same mountain again, start with --seed {game.seed}.\n"
}
