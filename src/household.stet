// One household: where it is, whether it will leave, and what it thinks of the mayor. Nothing
// that's passed to it says what's underground.
import ./villages { Percent, Village }
import ./volcano { Shaking }

pub const first_trust = 70
pub const largest_household = 7

// The worst hardship of one year, which leaves a household nothing to pay taxes with.
pub const ruin = 20

// How much a pledge adds to the urge to leave, in a household that believes it.
const pledge_urge = 15

// The trust that a broken pledge costs.
const betrayal = 15

// The most trust that a kept pledge earns.
const full_thanks = 3

pub type Warning = calm | watch | evacuate
pub type Place = home | quay | mainland | emigrated | dead
pub type Hardship = Int where 0 <= it <= ruin
pub type Members = Int where 1 <= it <= largest_household

// What the mayor tells one village: its warning, and whether those who leave are pledged relief.
pub data Notice { warning: Warning, is_pledged: Bool }

pub const no_word = Notice { warning: :calm, is_pledged: false }

// What a household can see from its own door in one week of a rumble.
pub data Outlook { notice: Notice, shaking: Shaking, neighbors_gone: Percent, is_harvest: Bool }

// During a rumble, a household that sets out under a pledge is owed relief until the chest pays it.
pub type Relief = not_due | owed | paid

// How a household was treated, once the rumble is over and nothing more will be paid.
pub type Treatment = not_due | paid | cheated

table treatment_after(relief: Relief) -> Treatment {
  :not_due => :not_due
  :paid    => :paid
  :owed    => :cheated
}

// What a household has been through since the current rumble began.
pub data Alarm {
  highest: Warning = :calm,
  latest: Warning = :calm,
  weeks_warned: Size = 0,
  is_stuck: Bool = false,    // It tried to leave this week, and the road was full.
  has_queued: Bool = false,  // It was stuck in any week of this rumble.
  has_left_harvest: Bool = false,
  relief: Relief = :not_due,
}

// The warning that it judges the mayor by. Setting out under a pledge alone counts as a watch.
fn Alarm.judged_warning(self) -> Warning {
  if @highest is :calm and @relief is not :not_due { :watch } else { @highest }
}

// The things about a household that never change. `roots` is how hard it is to move, and `stake`
// is how much harder at harvest time.
pub data Family { name: Text, village: Village, members: Members, roots: Percent, stake: Percent }

pub fn Family.relief_for_leaving(self, is_harvest: Bool) -> Size {
  @members * if is_harvest { 2 } else { 1 }
}

// What a household can see for itself once a rumble is over. The quay may be struck by a wave.
pub data Aftermath { has_erupted: Bool, is_village_struck: Bool, is_quay_struck: Bool }

// What a rumble came to for one household. Enough `hardship` drives it off the island.
pub table Experience | trust_change: Int | hardship: Hardship {
  left_in_peace      | 3                 | 0
  fled_unbidden      | 3                 | 5
  packed_for_nothing | -2                | 0
  left_on_a_watch    | -5                | 5
  ignored_the_order  | -8                | 0
  queued_for_nothing | -10               | 0
  fled_for_nothing   | -12               | 10
  lost_the_harvest   | -18               | 20
  passed_over        | -4                | 0
  spared             | -4                | 5
  saved              | 25                | 10
  forewarned         | 10                | 10
  should_have_gone   | 15                | 10
  stranded           | -10               | 20
  unwarned           | -25               | 20
}

// Whether it was ordered out, and nothing then struck its village or the place where it was.
fn Experience.is_of_needless_order(self) -> Bool {
  self is :ignored_the_order | :queued_for_nothing | :fled_for_nothing | :lost_the_harvest
    | :passed_over | :spared
}

pub data Memory { year: Int, experience: Experience, treatment: Treatment }

fn Memory.trust_change(self) -> Int {
  usual = @experience.trust_change
  match @treatment {
    :not_due => usual
    :paid => {
      softened = if usual < 0 { -usual.abs().ceil_div(2) } else { usual }
      thankful = softened + full_thanks

      // Thanks never quite make up for a needless order.
      if @experience.is_of_needless_order() { min(thankful, -1) } else { thankful }
    }
    :cheated => usual - betrayal
  }
}

fn Memory.hardship(self) -> Hardship {
  if @treatment is :paid { @experience.hardship.ceil_div(2) } else { @experience.hardship }
}

pub type Household {
  pub readonly family: Family,
  pub readonly place: Place,
  pub readonly alarm: Alarm = Alarm {},
  pub readonly trust: Percent = first_trust,
  pub readonly memories: List<Memory> = [],
}
  // Its trust comes from its own memories and from nothing else, and only looking back adds one.
  claim @trust == trust_from(@memories)
  claim every method except [look_back] { @memories == old @memories }
  claim every method { @family == old @family }

  // One that found the road full hasn't left, and an order that stands has been heard.
  claim not @alarm.is_stuck or @place is :home | :dead
  claim Int(@alarm.latest) <= Int(@alarm.highest)

spec fn trust_from(memories: [Memory]) -> Int {
  latest = memories.last() else return first_trust
  (trust_from(memories[..memories.size - 1]) + latest.trust_change()).clamp(0, 100)
}

pub fn Household.new(family: Family, place: Place) -> Household { Household { family, place } }

// Whether it still belongs to the island, even if it's sheltering on the mainland.
pub fn Household.is_resident(self) -> Bool { @place is :home | :quay | :mainland }

// A debt to the dead lapses.
pub fn Household.owed(self) -> Size {
  if @alarm.relief is not :owed or not @is_resident() { return 0 }
  @family.relief_for_leaving(@alarm.has_left_harvest)
}

pub fn Household.receive_relief(edit self) {
  proved require @owed() > 0

  @alarm.relief = :paid
}

table fear(shaking: Shaking) -> Int {
  :faint   => 0
  :strong  => 10
  :violent => 25
}

// An order counts for as much as the mayor is trusted, and for more once the bags are packed.
fn Household.weight_of(self, warning: Warning) -> Int {
  match warning {
    :calm => 0
    :watch => @trust / 4
    :evacuate => @trust + @trust * min(@alarm.weeks_warned, 3) / 6
  }
}

fn Household.believes_pledges(self) -> Bool {
  not @memories.any(memory => memory.treatment is :cheated)
}

fn Household.counts_on_relief(self, outlook: Outlook) -> Bool {
  outlook.notice.is_pledged and @believes_pledges()
}

fn Household.urge_to_leave(self, outlook: Outlook) -> Int {
  lure = if @counts_on_relief(outlook) { pledge_urge } else { 0 }
  @weight_of(outlook.notice.warning) + fear(outlook.shaking) + outlook.neighbors_gone / 4 + lure
}

pub fn Household.wants_to_leave(self, outlook: Outlook) -> Bool {
  is_held_back = outlook.is_harvest and not @counts_on_relief(outlook)
  @urge_to_leave(outlook) > @family.roots + if is_held_back { @family.stake } else { 0 }
}

// Lives through one week at home, and sets out for the quay if it wants to and the road has room.
pub fn Household.face_week(edit self, outlook: Outlook, road_room: Size) {
  require @place is :home
  claim @place
    == if (old self).wants_to_leave(outlook) and @family.members <= road_room {
      Place.quay
    } else {
      Place.home
    }

  claim @alarm.is_stuck == ((old self).wants_to_leave(outlook) and @place is :home)

  // It remembers an order until it looks back, even if the order is lifted.
  claim (@alarm.highest is :evacuate)
    == (outlook.notice.warning is :evacuate or (old @alarm).highest is :evacuate)

  // It remembers a full road for just as long, even if it gives up.
  claim @alarm.has_queued == ((old @alarm).has_queued or @alarm.is_stuck)

  // A pledge isn't heard as a warning, and adds no force to a later order.
  claim if outlook.notice.warning is :calm {
    @alarm.highest == (old @alarm).highest and @alarm.weeks_warned == 0
  }

  // Only setting out under a pledge earns relief, which is a crown a head, or two at harvest.
  claim @owed()
    == if @place is :quay and outlook.notice.is_pledged {
      if outlook.is_harvest { 2 * @family.members } else { @family.members }
    } else {
      0
    }

  wants_to_leave = @wants_to_leave(outlook)
  is_leaving = wants_to_leave and @family.members <= road_room
  is_stuck = wants_to_leave and not is_leaving
  if is_leaving { @place = :quay }
  @alarm = Alarm {
    highest: if Int(outlook.notice.warning) > Int(@alarm.highest) {
      outlook.notice.warning
    } else {
      @alarm.highest
    },
    latest: outlook.notice.warning,
    weeks_warned: if outlook.notice.warning is :calm { 0 } else { @alarm.weeks_warned + 1 },
    is_stuck,
    has_queued: @alarm.has_queued or is_stuck,
    has_left_harvest: is_leaving and outlook.is_harvest,
    relief: if is_leaving and outlook.notice.is_pledged { :owed } else { :not_due },
  }
}

// Every move but setting out from home, which is the household's own choice.
table can_move(from: Place, to: Place) -> Bool {
  :home     | :dead                       => true
  :quay     | :home or :mainland or :dead => true
  :mainland | :home or :emigrated         => true
  _         | _                           => false
}

pub fn Household.move_to(edit self, place: Place) {
  proved require can_move(@place, place)

  @place = place
}

fn Household.experience(self, seen: Aftermath) -> Experience {
  if @place is :quay and seen.is_quay_struck { return :stranded }
  if seen.is_village_struck { @experience_of_disaster() } else { @experience_of_safety(seen) }
}

fn Household.experience_of_disaster(self) -> Experience {
  if @place is not :home {
    return match @alarm.judged_warning() {
      :calm => :unwarned
      :watch => :forewarned
      :evacuate => :saved
    }
  }

  if @alarm.highest is :evacuate and @alarm.has_queued { return :stranded }
  if @alarm.latest is :evacuate { :should_have_gone } else { :unwarned }
}

fn Household.experience_of_safety(self, seen: Aftermath) -> Experience {
  has_left = @place is not :home
  match @alarm.judged_warning() {
    :calm => if has_left { :fled_unbidden } else { :left_in_peace }
    :watch => if has_left { :left_on_a_watch } else { :packed_for_nothing }
    :evacuate if seen.has_erupted => if has_left { :spared } else { :passed_over }
    :evacuate if not has_left and @alarm.has_queued => :queued_for_nothing
    :evacuate if not has_left => :ignored_the_order
    :evacuate => if @alarm.has_left_harvest { :lost_the_harvest } else { :fled_for_nothing }
  }
}

// Whether `later` is this household with one more memory, which is of its own part in the rumble.
pub spec fn Household.has_judged(self, later: Household, year: Int, seen: Aftermath) -> Bool {
  treatment: Treatment = match @alarm.relief {
    :not_due => :not_due
    :paid => :paid
    :owed => :cheated
  }

  later.memories == @memories + [Memory { year, experience: @experience(seen), treatment }]
}

// Judges the mayor on the rumble that has just ended.
pub fn Household.look_back(edit self, year: Int, seen: Aftermath) {
  proved require @is_resident()
  claim (old self).has_judged(self, year, seen)
  claim @place == old @place and @alarm == Alarm {}

  // A needless order always costs trust, paid or not, for as long as there's any to lose. The
  // claim on relief overlaps this one, which stays as the owner's rule in the owner's words.
  spec is_needless = (old @alarm).highest is :evacuate and not seen.is_village_struck
  claim if is_needless { @trust < old @trust or @trust == 0 }

  // Nobody holds it against the mayor that they were left in peace.
  claim if (old @alarm).highest is :calm
      and not seen.is_village_struck
      and @place is :home
      and (old @alarm).relief is :not_due {
    @trust >= old @trust
  }

  // If its village is struck, silence costs trust, and an order that got it away earns some.
  claim if (old @alarm).highest is :calm
      and (old @alarm).relief is :not_due
      and seen.is_village_struck {
    @trust < old @trust or @trust == 0
  }

  claim if (old @alarm).highest is :evacuate and seen.is_village_struck and @place is :mainland {
    @trust > old @trust or @trust == 100
  }

  // One that heard an order and found the road full never asks where the order was.
  claim if (old @alarm).highest is :evacuate and (old @alarm).has_queued {
    @memories.last() is some(latest) and latest.experience is not :unwarned
  }

  // It stops believing pledges just when it has itself gone unpaid, and never starts again.
  claim @believes_pledges() == ((old self).believes_pledges() and (old self).owed() == 0)

  // What each kind of relief does to the usual trust and hardship. The paid give the full 3 in
  // thanks, or as much as leaves a needless order costing a point. Nobody else gives any.
  spec usual = (old self).experience(seen)
  spec halved = max(usual.trust_change, usual.trust_change.floor_div(2))
  spec thanks = if is_needless { min(3, -1 - halved) } else { 3 }
  claim match (old @alarm).relief {
    :not_due => @trust == (old @trust + usual.trust_change).clamp(0, 100)
      and @hardship_in(year) == usual.hardship
    :owed => @trust == (old @trust + usual.trust_change - 15).clamp(0, 100)
      and @hardship_in(year) == usual.hardship
    :paid => @trust == (old @trust + halved + thanks).clamp(0, 100)
      and thanks > 0
      and @hardship_in(year) == usual.hardship.ceil_div(2)
  }

  // The mayor can't buy trust by paying people to leave a village that was safe.
  claim if (old @alarm).relief is :paid and @place is not :home and not seen.is_village_struck {
    @trust <= old @trust
  }

  // Those who set out or whose village was struck suffer hardship, and nobody else does.
  claim (@hardship_in(year) > 0) == (@place is not :home or seen.is_village_struck)

  memory = Memory { year, experience: @experience(seen), treatment: treatment_after(@alarm.relief) }
  @memories.push(memory)
  @trust = (@trust + memory.trust_change()).clamp(0, 100)
  @alarm = Alarm {}
}

pub fn Household.hardship_in(self, year: Int) -> Hardship {
  memory = @memories.last_where(memory => memory.year == year) else return 0
  memory.hardship()
}

pub fn Household.was_cheated_in(self, year: Int) -> Bool {
  @memories.any(memory => memory.year == year and memory.treatment is :cheated)
}

// Whether it would rather stay on the mainland than come back and go through it all again.
pub fn Household.has_had_enough(self) -> Bool {
  @memories.sum(memory => memory.hardship()) > @family.roots + 20
}

// Other things being equal, a household that trusts the mayor less is never the first to go.
pub proof fn distrust_slows(wary: Household, trusting: Household, outlook: Outlook) {
  require wary.family == trusting.family and wary.alarm == trusting.alarm
  require not outlook.notice.is_pledged
    or trusting.believes_pledges()
    or not wary.believes_pledges()
  require wary.trust < trusting.trust
  claim if wary.wants_to_leave(outlook) { trusting.wants_to_leave(outlook) }
  claim if outlook.notice.warning is :evacuate {
    wary.urge_to_leave(outlook) < trusting.urge_to_leave(outlook)
  }
}

// A pledge never holds a household back, and means nothing to one that has been cheated.
pub proof fn only_believers_heed_a_pledge(household: Household, outlook: Outlook) {
  spec pledged = Outlook { ..outlook, notice: Notice { ..outlook.notice, is_pledged: true } }
  spec unpledged = Outlook { ..outlook, notice: Notice { ..outlook.notice, is_pledged: false } }
  claim if household.wants_to_leave(unpledged) { household.wants_to_leave(pledged) }
  claim household.believes_pledges()
    or household.wants_to_leave(pledged) == household.wants_to_leave(unpledged)
}

// One that heard an order and found the road full judges the mayor as if the order had stood. If
// it's at home when its village is struck, it's stranded, which costs 10.
pub proof fn a_full_road_keeps_an_order_standing(
  lifted: Household,
  standing: Household,
  seen: Aftermath,
) {
  require lifted.alarm.highest is :evacuate and lifted.alarm.has_queued
  require standing.place == lifted.place
  require standing.alarm == Alarm { ..lifted.alarm, latest: :evacuate }
  claim lifted.experience(seen) == standing.experience(seen)
  claim if lifted.place is :home and seen.is_village_struck {
    lifted.experience(seen) is :stranded and lifted.experience(seen).trust_change == -10
  }
}

// One that set out on a pledge alone makes the same of a rumble as one beside it that left on a
// watch, and never asks where the order was.
pub proof fn a_pledge_taken_is_a_watch(pledged: Household, watched: Household, seen: Aftermath) {
  require pledged.place is not :home and watched.place == pledged.place
  require pledged.alarm.highest is :calm and pledged.alarm.relief is not :not_due
  require watched.alarm.highest is :watch
  claim pledged.experience(seen) == watched.experience(seen)
  claim pledged.experience(seen) is not :unwarned
}
