// A walk through a village, to hear what its households remember.
import ./household { Household, Place, Treatment }
import ./island { Island }
import ./phrases { saying }
import ./prose { item, listed, paragraph, people }
import ./villages { Village }

// Calls on the wariest household, a typical one and the most trusting.
pub fn visit(island: Island, village: Village) -> Text {
  by_trust =
    island.residents_of(village).sorted_by(resident => (resident.trust, -resident.family.roots))
  if by_trust.is_empty() { return "\nNobody lives in {village.title} any more.\n" }
  var calls: List<Int> = [0, by_trust.size / 2, by_trust.size - 1]
  calls.dedup()
  "\nYou ask after some of the households of {village.title}.\n"
    + calls.map(at => describe(by_trust[at])).join("")
}

table whereabouts(place: Place) -> Str {
  :home      => "at home"
  :quay      => "on the quay"
  :mainland  => "on the mainland"
  :emigrated => "gone for good"
  :dead      => "dead"
}

fn describe(household: Household) -> Text {
  family = household.family
  roots = if family.roots < 35 {
    "quick to run"
  } else if family.roots < 65 {
    "settled"
  } else {
    "hard to shift"
  }

  text = item(
    "{family.name}: {people(family.members)}, {roots}, {whereabouts(household.place)}. Trust {household.trust}."
  )

  // The quiet years have blurred together.
  memorable = household.memories.filter(memory => memory.experience is not :left_in_peace)
  if memorable.is_empty() { return "{text}    \"We've had no trouble from you.\"\n" }
  text
    + memorable.last_items(3)
      .map(it => "    Year {it.year}: \"{saying(it.experience)}\"\n")
      .join("")
    + on_pledges(household)
}

// No pledge is forgotten, however long ago it was kept or broken.
fn on_pledges(household: Household) -> Text {
  var said = List<Text>()
  if years_when(household, :paid) is some(years) { said.push("You paid us our relief in {years}.") }
  if years_when(household, :cheated) is some(years) {
    said.push("You cheated us in {years}, and we'll never believe a pledge again.")
  }

  if said.is_empty() { "" } else { paragraph("\"{said.join(" ")}\"", "    ") }
}

fn years_when(household: Household, treatment: Treatment) -> Text? {
  years = household.memories.filter(it => it.treatment == treatment).map(it => "{it.year}")
  if years.is_empty() { return none }
  "{if years.size == 1 { "year" } else { "years" }} {listed(years)}"
}
