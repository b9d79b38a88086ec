// The wording that the news, the screens, the chronicle and the other pages share.
import ./chronicle { Response, WeekRecord }
import ./household { Experience, Family, Warning }
import ./island { Debts, Loss, Payout }
import ./prose { crowns, listed, people }
import ./villages { Village }
import ./volcano { Eruption }

// Lists families by village, as in "Silva and Rego of Ashgrove; Lima of Dunmere".
pub fn named(families: [Family]) -> Text {
  Village.all
    .filter_map(village => {
      names = families.filter(family => family.village == village).map(family => family.name)
      if names.is_empty() { none } else { some("{listed(names)} of {village.title}") }
    })
    .join("; ")
}

pub fn struck_by(eruption: Eruption) -> Text {
  struck = Village.all.filter(village => village.is_struck_by(eruption))
  if struck.is_empty() { "no village" } else { listed(struck.map(village => "{village.title}")) }
}

// A sentence for each place where people died.
pub fn deaths(losses: [Loss]) -> List<Text> {
  if losses.is_empty() { return ["Not one life is lost."] }
  [("at home", false), ("on the quay", true)].filter_map(((place, is_quay)) => {
    families = losses.filter(loss => loss.was_on_quay == is_quay).map(loss => loss.family)
    roll_call("Dead {place}", families)
  })
}

// There's nothing to tell if nobody was owed and the chest is empty.
pub fn relief(payout: Payout) -> Text? {
  if not payout.was_anyone_owed() {
    if payout.in_chest == 0 { return none }
    return "No relief is owed, and the chest keeps its {crowns(payout.in_chest)}."
  }

  "Relief paid: {owed_to(payout.paid)}. Unpaid: {owed_to(payout.unpaid)}. "
    + "That leaves {crowns(payout.in_chest)} in the chest."
}

fn owed_to(debts: Debts) -> Text {
  if debts.households == 0 { return "none" }
  "{crowns(debts.crowns)} to {debts.households.with_noun("household")}"
}

pub fn emigration(emigrants: [Family]) -> Text? { roll_call("Gone for good", emigrants) }

fn roll_call(fate: Str, families: [Family]) -> Text? {
  if families.is_empty() { return none }
  "{fate}: {people(families.sum(family => family.members))}, of the families {named(families)}."
}

pub table saying(experience: Experience) -> Str {
  :left_in_peace      => "The mayor kept a cool head."
  :fled_unbidden      => "We lost our nerve, and you didn't."
  :packed_for_nothing => "All that packing, and for what?"
  :left_on_a_watch    => "We needn't have been so hasty."
  :ignored_the_order  => "We stayed put, and we were right."
  :queued_for_nothing => "Days in a queue of carts, and for nothing."
  :fled_for_nothing   => "All that way, and not a tile out of place."
  :lost_the_harvest   => "A year's work rotted while we were away."
  :passed_over        => "It was real enough, but it passed us by."
  :spared             => "It was real enough, but it wasn't us."
  :saved              => "The house is gone. Thanks to you, we aren't."
  :forewarned         => "A hint was enough for us, thank heaven."
  :should_have_gone   => "You told us. Next time we'll listen."
  :stranded           => "We tried to go, and there was no way out."
  :unwarned           => "Where was your order when it mattered?"
}

// The week's warnings, with villages by their initials, as in "evacuate AC, watch B".
pub fn orders(week: WeekRecord) -> Text {
  given = [Warning.evacuate, Warning.watch].filter_map(warning => {
    addressed(warning.name, week.responses.filter(response => response.notice.warning == warning))
  })

  if given.is_empty() { "calm" } else { given.join(", ") }
}

// The week's pledges, as in "pledge AC", if it had any.
pub fn pledges(week: WeekRecord) -> Text? {
  addressed("pledge", week.responses.filter(response => response.notice.is_pledged))
}

fn addressed(word: Str, told: [Response]) -> Text? {
  if told.is_empty() { return none }
  initials = told.map(response => "{response.village.title.first_bytes(1)}").join("")
  "{word} {if told.size == Village.all.size { "all" } else { initials }}"
}

const compass_points: List<Text> = ["N", "NE", "E", "SE", "S", "SW", "W", "NW"]

pub fn compass_point(degrees: Size) -> Text { compass_points[(2 * degrees + 45) / 90 % 8] }

pub fn direction(degrees: Size) -> Text { "{compass_point(degrees)} {degrees.zero_pad(3)}°" }
