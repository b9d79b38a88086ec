// Tells the player what has just happened.
import ./boats { Crossing }
import ./chronicle { Event, Opinion, Outcome, Response, WeekRecord }
import ./household { Experience, Family }
import ./island { Debts, Loss, Payout }
import ./prose { columns, crowns, listed, paragraph, people }
import ./villages { Village, compass_point }
import ./volcano { Eruption, Force }

pub fn tell(event: Event) -> Text {
  match event {
    :founded(_) | :spent(_) => ""  // The player has already seen these.
    :settled(settlers) => "\n" + paragraph("Settlers arrive on the ferry: {named(settlers)}.")
    :slept => "\nThe mountain sleeps all year, and every harvest comes in.\n"
    :rumbled(week) => tell_week(week)
    :ended(outcome) => tell_outcome(outcome)
  }
}

// Lists families by village, as in "Silva and Rego of Ashgrove; Lima of Dunmere".
pub fn named(families: [Family]) -> Text {
  Village.all
    .filter_map(village => {
      names = families.filter(family => family.village == village).map(family => family.name)
      if names.is_empty() { none } else { some("{listed(names)} of {village.title}") }
    })
    .join("; ")
}

pub fn passengers(crossings: [Crossing]) -> Int { crossings.sum(trip => trip.passengers) }

fn tell_week(week: WeekRecord) -> Text {
  var text = week.responses.map(response => tell_response(response)).join("")
  loads = week.crossings
    .filter(trip => trip.passengers > 0)
    .map(trip => "{trip.boat.name} {trip.passengers}/{trip.boat.capacity}")
  if not loads.is_empty() {
    text.add(paragraph("The boats take {people(passengers(week.crossings))}: {loads.join(", ")}."))
  }

  if week.still_on_quay > 0 {
    text.add("That leaves {people(week.still_on_quay)} on the open quay.\n")
  }

  if text.is_empty() { "\nNobody stirs from home.\n" } else { "\n{text}" }
}

fn tell_response(response: Response) -> Text {
  (title, departed, stuck) =
    (response.village.title, response.departure.departed, response.departure.stuck)
  if stuck > 0 {
    return "{title} sends {people(departed)} to the quay. The road is too full for {stuck} more.\n"
  }

  unbidden = if response.is_unbidden() { ", with no word from you" } else { "" }
  if departed > 0 {
    return "{title} sends {people(departed)} to the quay{unbidden}.\n"
  }

  if response.still_home == 0 { return "{title} stands empty.\n" }
  if response.notice.warning is not :evacuate { return "" }
  "{title} ignores your order, with {people(response.still_home)} still at home.\n"
}

fn tell_outcome(outcome: Outcome) -> Text {
  var text = if outcome.eruption is some(eruption) {
    tell_eruption(eruption)
      + "\n"
      + deaths(outcome.losses).map(sentence => paragraph(sentence)).join("")
  } else {
    "\nThe shaking fades, and the mountain goes back to sleep.\n"
  }

  if relief(outcome.relief) is some(sentences) { text.add(paragraph(sentences)) }
  returned = passengers(outcome.crossings_home)
  trips =
    outcome.crossings_home.count(trip => trip.passengers > 0).with_noun("boatload", "boatloads")
  if returned > 0 {
    text.add("The boats bring {people(returned)} home, in {trips}.\n")
  }

  if emigration(outcome.emigrants) is some(sentence) { text.add(paragraph(sentence)) }
  text + tell_opinions(outcome.opinions, outcome.relief)
}

const plume = `
                       . * .  (   )  . * .
                      *  ( (  )  )  )  ) *
                           \ \ | / /
                            /^^^^^\
                          _/ /   \ \_
                     ~~~~/___________\~~~~
  `

table spectacle(force: Force) -> Str {
  :small => "A fissure opens, and burning rock pours down"
  :large => "The summit bursts. A wave sweeps the quay, and a glowing cloud rolls down"
  :great => "Noon turns to night, and the sea comes over the quay. The mountain tears open on"
}

fn tell_eruption(eruption: Eruption) -> Text {
  "\n{plume}\n\n" + paragraph(
    "THE MOUNTAIN ERUPTS. {spectacle(eruption.force)} the {compass_point(eruption.bearing)} flank. "
      + "This {eruption.force} eruption strikes {struck_by(eruption)}."
  )
}

pub fn struck_by(eruption: Eruption) -> Text {
  struck = Village.all.filter(village => village.is_struck_by(eruption))
  if struck.is_empty() { "no village" } else { listed(struck.map(village => "{village.title}")) }
}

// A sentence for each place where people died.
pub fn deaths(losses: [Loss]) -> List<Text> {
  if losses.is_empty() { return ["Not one life is lost."] }
  [("at home", false), ("on the quay", true)].filter_map(((place, is_quay)) => {
    families = losses.filter(loss => loss.was_on_quay == is_quay).map(loss => loss.family)
    roll_call("Dead {place}", families)
  })
}

// There's nothing to tell if nobody was owed and the chest is empty.
pub fn relief(payout: Payout) -> Text? {
  if not payout.was_anyone_owed() {
    if payout.in_chest == 0 { return none }
    return "No relief is owed, and the chest keeps its {crowns(payout.in_chest)}."
  }

  "Relief paid: {owed_to(payout.paid)}. Unpaid: {owed_to(payout.unpaid)}. "
    + "That leaves {crowns(payout.in_chest)} in the chest."
}

fn owed_to(debts: Debts) -> Text {
  if debts.households == 0 { return "none" }
  "{crowns(debts.crowns)} to {debts.households.with_noun("household")}"
}

pub fn emigration(emigrants: [Family]) -> Text? { roll_call("Gone for good", emigrants) }

fn roll_call(fate: Str, families: [Family]) -> Text? {
  if families.is_empty() { return none }
  "{fate}: {people(families.sum(family => family.members))}, of the families {named(families)}."
}

pub table saying(experience: Experience) -> Str {
  :left_in_peace      => "The mayor kept a cool head."
  :fled_unbidden      => "We lost our nerve, and you didn't."
  :packed_for_nothing => "All that packing, and for what?"
  :left_on_a_watch    => "We needn't have been so hasty."
  :ignored_the_order  => "We stayed put, and we were right."
  :queued_for_nothing => "Days in a queue of carts, and for nothing."
  :fled_for_nothing   => "All that way, and not a tile out of place."
  :lost_the_harvest   => "A year's work rotted while we were away."
  :passed_over        => "It was real enough, but it passed us by."
  :spared             => "It was real enough, but it wasn't us."
  :saved              => "The house is gone. Thanks to you, we aren't."
  :forewarned         => "A hint was enough for us, thank heaven."
  :should_have_gone   => "You told us. Next time we'll listen."
  :stranded           => "We tried to go, and there was no way out."
  :unwarned           => "Where was your order when it mattered?"
}

fn words_of(opinion: Opinion) -> Str {
  if opinion.was_cheated and opinion.experience is :left_in_peace {
    return "You promised relief, and some of us got none."
  }

  saying(opinion.experience)
}

fn tell_opinions(opinions: [Opinion], payout: Payout) -> Text {
  if opinions.is_empty() { return "" }
  if not payout.was_anyone_owed()
      and opinions.all(opinion => opinion.experience is :left_in_peace) {
    return "The villages say: \"{saying(:left_in_peace)}\"\n"
  }

  rows = opinions.map(opinion => {
    row: List<Text> = [opinion.village.title, "trust {opinion.trust}", "\"{words_of(opinion)}\""]
    row
  })

  "\n" + columns(rows, "lll")
}
