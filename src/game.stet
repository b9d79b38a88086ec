// The term of office, one decision at a time. Only this module holds the volcano.
import random
import ./boats
import ./budget { Crowns, Shares }
import ./chronicle { Bulletin, Entry, Event, Opinion, Outcome, Response, WeekRecord }
import ./families
import ./household { Warning }
import ./instruments
import ./island { Conditions, Island, Loss }
import ./villages { Village }
import ./volcano { Ending, Eruption, Rumble, Volcano, term_years }

// The volcano and the families draw from lower streams.
const luck_streams = 200

// What the mayor is deciding. Each year has a council, and then the weeks of its rumble, if any.
pub type Turn = council | week(Size) | over
pub type YearNumber = Int where 1 <= it <= term_years
pub data Date { year: YearNumber, turn: Turn }

pub type Game {
  pub readonly seed: u64,
  volcano: Volcano,
  pub readonly date: Date,
  pub readonly island: Island,
  pub readonly worth: Crowns,
  pub readonly shares: Shares,
  warnings: List<Warning>,
  pub readonly chronicle: List<Entry>,
}
  // Nothing that the mayor does changes the volcano.
  claim every method { @volcano == old @volcano }

pub fn Game.new(seed: u64) -> Game {
  founders = families.founders(seed)
  Game {
    seed,
    volcano: Volcano(seed),
    date: Date { year: 1, turn: :council },
    island: Island(founders),
    worth: Crowns { instruments: 200, roads: 200, boats: 200 },
    shares: Shares { instruments: 1, roads: 1, boats: 1 },
    warnings: all_calm(),
    chronicle: [Entry { year: 1, event: :founded(founders) }],
  }
}

fn all_calm() -> List<Warning> { List.filled(Village.all.size, Warning.calm) }

pub fn Game.is_over(self) -> Bool { @date.turn is :over }
pub fn Game.warning(self, village: Village) -> Warning { @warnings[Int(village)] }
pub fn Game.set_shares(edit self, shares: Shares) { @shares = shares }

pub fn Game.set_warning(edit self, village: Village, warning: Warning) {
  require @date.turn is :week(_)

  @warnings[Int(village)] = warning
}

// What this year's council will spend, if the shares stay as they are.
pub fn Game.spending(self) -> Crowns { @shares.divide(@island.taxes(@date.year)) }

fn Game.rumble(self) -> read Rumble {
  @volcano.years[@date.year - 1].rumble else panic("only a year with a rumble has weeks")
}

// The bulletins of this year's rumble so far, with the current week's last.
pub fn Game.bulletins(self) -> List<Bulletin> {
  :week(now) = @date.turn else return []
  List.filled_by(now + 1, index => bulletin(@rumble(), index, @worth.instruments))
}

fn bulletin(rumble: Rumble, index: Int, instruments_worth: Size) -> Bulletin {
  week = rumble.weeks[index]
  Bulletin {
    season: rumble.season,
    week: index + 1,
    shaking: week.shaking,
    reading: instruments.measure(week, instruments_worth),
  }
}

// Carries out the mayor's decision, and moves on to the next one.
pub fn Game.advance(edit self) {
  require not @is_over()

  match @date.turn {
    :council => @hold_council()
    :week(index) => @pass_week(index)
    :over => panic("the term is over")
  }
}

pub fn Game.resign(edit self) { @date.turn = :over }

// The volcano's whole history, which is only told once the term is over.
pub fn Game.revelation(self) -> Volcano? {
  claim result == if @is_over() { some(@volcano) } else { none }

  if @is_over() { @volcano } else { none }
}

fn Game.record(edit self, event: Event) { @chronicle.push(Entry { year: @date.year, event }) }

fn Game.hold_council(edit self) {
  spent = @spending()
  @worth = @worth.renewed(spent)
  @record(:spent(spent))
  if @volcano.years[@date.year - 1].rumble is none {
    @record(:slept)
    @end_year()
  } else {
    @date.turn = :week(0)
  }
}

fn Game.pass_week(edit self, index: Size) {
  rumble = copy @rumble()
  shown = bulletin(rumble, index, @worth.instruments)
  conditions = Conditions {
    season: shown.season,
    shaking: shown.shaking,
    roads_worth: @worth.roads,
  }

  var responses = List<Response>()
  for village in Village.all {
    warning = @warning(village)
    departure = @island.warn(village, warning, conditions)
    responses.push(Response { village, warning, departure })
  }

  crossings = @island.sail(boats.fleet(@worth.boats))
  left_on_quay = @island.census().quay
  @record(:rumbled(WeekRecord { bulletin: shown, responses, crossings, left_on_quay }))
  if index + 1 < rumble.weeks.size {
    @date.turn = :week(index + 1)
  } else {
    @end_rumble(visible_part(rumble.ending))
    @end_year()
  }
}

// Nobody on the island learns how close a stalled rumble came.
fn visible_part(ending: Ending) -> Eruption? {
  match ending {
    :stalled(_) => none
    :erupted(eruption) => eruption
  }
}

fn Game.end_rumble(edit self, eruption: Eruption?) {
  var luck = random.stream(@seed, luck_streams + @date.year)
  losses = if eruption is some(blast) { @island.suffer(blast, edit luck) } else { List<Loss>() }
  @island.look_back(@date.year, eruption)
  emigrants = @island.stand_down()
  crossings_home = @island.bring_home(boats.fleet(@worth.boats))
  opinions = Village.all.filter_map(village => opinion_in(@island, village))
  @record(:ended(Outcome { eruption, losses, emigrants, crossings_home, opinions }))
  @warnings = all_calm()
}

fn opinion_in(island: Island, village: Village) -> Opinion? {
  Opinion { village, experience: try island.mood_in(village), trust: try island.trust_in(village) }
}

fn Game.end_year(edit self) {
  if @date.year == term_years {
    @date.turn = :over
    return
  }

  @date = Date { year: @date.year + 1, turn: :council }
  settlers = families.settlers(@seed, @date.year)
  @island.welcome(settlers, boats.fleet(@worth.boats))
  @record(:settled(settlers))
}
