// Tells the player what has just happened.
import ./boats { passengers }
import ./chronicle { Event, Opinion, Outcome, Response, WeekRecord }
import ./island { Payout }
import ./phrases { compass_point, saying }
import ./prose { columns, paragraph, people }
import ./volcano { Eruption, Force }

pub fn tell(event: Event) -> Text {
  match event {
    :founded(_) | :spent(_) => ""  // The player has already seen these.
    :settled(settlers) =>
      "\n" + paragraph("Settlers arrive on the ferry: {phrases.named(settlers)}.")
    :slept => "\nThe mountain sleeps all year, and every harvest comes in.\n"
    :rumbled(week) => tell_week(week)
    :ended(outcome) => tell_outcome(outcome)
  }
}

fn tell_week(week: WeekRecord) -> Text {
  var text = week.responses.map(response => tell_response(response)).join("")
  loads = week.crossings
    .filter(trip => trip.passengers > 0)
    .map(trip => "{trip.boat.name} {trip.passengers}/{trip.boat.capacity}")
  if not loads.is_empty() {
    text.add(paragraph("The boats take {people(passengers(week.crossings))}: {loads.join(", ")}."))
  }

  if week.still_on_quay > 0 {
    text.add("That leaves {people(week.still_on_quay)} on the open quay.\n")
  }

  if text.is_empty() { "\nNobody stirs from home.\n" } else { "\n{text}" }
}

fn tell_response(response: Response) -> Text {
  (title, departed, stuck) =
    (response.village.title, response.departure.departed, response.departure.stuck)
  if stuck > 0 {
    return "{title} sends {people(departed)} to the quay. The road is too full for {stuck} more.\n"
  }

  unbidden = if response.is_unbidden() { ", with no word from you" } else { "" }
  if departed > 0 {
    return "{title} sends {people(departed)} to the quay{unbidden}.\n"
  }

  if response.still_home == 0 { return "{title} stands empty.\n" }
  if response.notice.warning is not :evacuate { return "" }
  "{title} ignores your order, with {people(response.still_home)} still at home.\n"
}

fn tell_outcome(outcome: Outcome) -> Text {
  var text = if outcome.eruption is some(eruption) {
    tell_eruption(eruption)
      + "\n"
      + phrases.deaths(outcome.losses).map(sentence => paragraph(sentence)).join("")
  } else {
    "\nThe shaking fades, and the mountain goes back to sleep.\n"
  }

  if phrases.relief(outcome.relief) is some(sentences) { text.add(paragraph(sentences)) }
  returned = passengers(outcome.crossings_home)
  trips =
    outcome.crossings_home.count(trip => trip.passengers > 0).with_noun("boatload", "boatloads")
  if returned > 0 {
    text.add("The boats bring {people(returned)} home, in {trips}.\n")
  }

  if phrases.emigration(outcome.emigrants) is some(sentence) { text.add(paragraph(sentence)) }
  text + tell_opinions(outcome.opinions, outcome.relief)
}

const plume = `
                       . * .  (   )  . * .
                      *  ( (  )  )  )  ) *
                           \ \ | / /
                            /^^^^^\
                          _/ /   \ \_
                     ~~~~/___________\~~~~
  `

table spectacle(force: Force) -> Str {
  :small => "A fissure opens, and burning rock pours down"
  :large => "The summit bursts. A wave sweeps the quay, and a glowing cloud rolls down"
  :great => "Noon turns to night, and the sea comes over the quay. The mountain tears open on"
}

fn tell_eruption(eruption: Eruption) -> Text {
  "\n{plume}\n\n" + paragraph(
    "THE MOUNTAIN ERUPTS. {spectacle(eruption.force)} the {compass_point(eruption.bearing)} flank. "
      + "This {eruption.force} eruption strikes {phrases.struck_by(eruption)}."
  )
}

fn words_of(opinion: Opinion) -> Str {
  if opinion.was_cheated and opinion.experience is :left_in_peace {
    return "You promised relief, and some of us got none."
  }

  saying(opinion.experience)
}

fn tell_opinions(opinions: [Opinion], payout: Payout) -> Text {
  if opinions.is_empty() { return "" }
  if not payout.was_anyone_owed()
      and opinions.all(opinion => opinion.experience is :left_in_peace) {
    return "The villages say: \"{saying(:left_in_peace)}\"\n"
  }

  rows = opinions.map(opinion => {
    row: List<Text> = [opinion.village.title, "trust {opinion.trust}", "\"{words_of(opinion)}\""]
    row
  })

  "\n" + columns(rows, "lll")
}
