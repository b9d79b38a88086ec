// What a new mayor is told: the welcome, the help and the guide.
import ./phrases { direction }
import ./prose { columns, heading, item, paragraph }
import ./villages { Village }
import ./volcano { Force, climb_per_gas, stall_gas, term_years }

const map = `
                            N
                  .-~~~~~~~~~~~~~~~~~~~-.
              .-~        Ashgrove        ~-.
            /                                \
           |  Cinderfold    /\     Bellwater  |
        W  |               /  \               |  E
           |              /____\              |
            \      Dunmere                   /
              ~-.               Eelhaven ===[quay]  - - -  to the mainland
                  ~-~~~~~~~~~~~~~~~~~~~-~
                            S
  `

pub fn welcome(seed: u64) -> Text {
  heading("MAYOR UNDER THE VOLCANO: island {seed}")
    + "\n{map}\n\n"
    + paragraph(
      "You are mayor for {term_years} years. The mountain rumbles in most years, and erupts in very "
        + "few. Getting a village off the island takes two weeks or more, so you can't wait until "
        + "you're sure. But each time you're wrong, people will be slower to believe you.\n\n"
        + "Type \"guide\" to learn how to read the mountain, and \"help\" for the commands."
    )
}

pub const help = """
    spend 2 1 1        share the taxes among instruments, roads and boats
    spend 2 1 1 1      the same, with a fourth share for the relief chest
    watch VILLAGES     tell them to pack, so that they'll obey an order sooner
    evacuate VILLAGES  order them off the island
    calm VILLAGES      lift their warning
    pledge VILLAGES    promise relief from the chest to those who leave
    unpledge VILLAGES  withdraw the offer, though those who took it are owed
    next, or Enter     go ahead with the budget, or the warnings and pledges
    look               show this turn again
    visit VILLAGES     hear what their households remember
    census             account for every islander
    chronicle          read the record of your term so far
    guide              read the handbook, and see the map
    resign, or quit    end your term now
  First letters will do: "e a c" evacuates Ashgrove and Cinderfold, and
  "watch all" warns all five villages.

  """

pub fn guide() -> Text {
  heading("The mayor's handbook")
    + section("The mountain", mountain())
    + section("The works", works)
    + section("The people", people)
    + section("Relief", relief)
    + "\n{map}\n\n"
    + gazetteer()
}

fn section(title: Str, points: [Text]) -> Text {
  "\n{title}\n" + points.map(point => item(point)).join("")
}

fn mountain() -> List<Text> {
  [
    "DEPTH is how far down the magma is. At 0 it erupts. The shaking is a rough second opinion.",
    "GAS lifts it, by {climb_per_gas} m a week for each point. Gas tends to leak away, sometimes "
      + "all at once, and below {stall_gas} the rumble is over.",
    "SWELLING is the size of what's coming. A small eruption strikes two villages at most. From "
      + "{Force.large.from_swelling} cm it's large, and strikes two or three. From "
      + "{Force.great.from_swelling} cm it's great, and strikes four or five.",
    "The BULGE faces the side that would suffer. It doesn't move during a rumble.",
    "A reading can be off by as much as its ±, though it's usually nearer. Compare the weeks.",
  ]
}

const works: List<Text> = [
  "INSTRUMENTS narrow the ±. ROADS get people to the quay. BOATS cross once a week, and a household "
    + "sails together. All three lose a fifth of their worth each year.",
  "Only the mainland is safe. A large or great eruption sends a wave over the quay, whichever way "
    + "it faces, so don't crowd it with people who could have stayed at home.",
]

const people: List<Text> = [
  "A household weighs your warning by its TRUST. Shaking and departing neighbors push it to go. "
    + "Its roots hold it back, and so does its harvest.",
  "A WATCH moves only the timid, but each week of warning, up to three, adds force to an order.",
  "Those who set out stay away until the rumble ends, and pay less tax for it. Those who are "
    + "uprooted too often never come back.",
  "They judge you by what happened to them. A needless order costs trust, above all at harvest, "
    + "and so does a missing one. Being right earns it back.",
]

const relief: List<Text> = [
  "A fourth share of the taxes goes to the CHEST. It never wears, and pays only for pledges.",
  "A PLEDGE goes with any warning, even calm. It urges a village to go, and frees it from its "
    + "harvest. Nobody can see into the chest, so you may pledge more than it holds.",
  "Those who set out under a pledge are OWED a crown a head, or two in their harvest season, even "
    + "if you then unpledge. When the rumble ends, each living household in turn is paid in full "
    + "if the chest can cover it, or else gets nothing.",
  "Being PAID halves a household's hardship, and any loss of trust. One that's CHEATED thinks much "
    + "the worse of you, and never believes a pledge again.",
  "A paid household then THANKS you with up to 3 points of trust, even if you once cheated it. "
    + "But a needless order always costs you some.",
]

fn gazetteer() -> Text {
  var rows: List<List<Text>> = [["Village", "Side", "From the crater", "Harvest"]]
  for village in Village.all {
    distance = if village.shelter <= 10 {
      "close"
    } else if village.shelter < 40 {
      "midway"
    } else {
      "far"
    }

    rows.push([
      village.title,
      direction(village.bearing),
      distance,
      "{village.crop}, in {village.harvest}",
    ])
  }

  columns(rows, "lrll")
}
