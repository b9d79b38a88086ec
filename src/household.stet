// One household: where it is, whether it will leave, and what it thinks of the mayor. Nothing
// that's passed to it says what's underground.
import ./villages { Percent, Village }
import ./volcano { Shaking }

pub const first_trust = 70

pub type Warning = calm | watch | evacuate
pub type Place = home | quay | mainland | emigrated | dead
pub type Members = Int where 1 <= it <= 7

// What a household can see from its own door in one week of a rumble.
pub data Outlook { warning: Warning, shaking: Shaking, neighbors_gone: Percent, is_harvest: Bool }

// What a household has been through since the current rumble began.
pub data Alarm {
  highest: Warning = :calm,
  latest: Warning = :calm,
  weeks_warned: Size = 0,
  is_stuck: Bool = false,  // It tried to leave this week, and the road was full.
  has_left_harvest: Bool = false,
}

// The things about a household that never change. `roots` is how hard it is to move, and `stake`
// is how much harder at harvest time.
pub data Family { name: Text, village: Village, members: Members, roots: Percent, stake: Percent }

pub type Household {
  pub readonly family: Family,
  pub readonly place: Place,
  pub readonly alarm: Alarm = Alarm {},
  pub readonly trust: Percent = first_trust,
}

pub fn Household.new(family: Family, place: Place) -> Household { Household { family, place } }

// Whether it still belongs to the island, even if it's sheltering on the mainland.
pub fn Household.is_resident(self) -> Bool { @place is :home | :quay | :mainland }

table fear(shaking: Shaking) -> Int {
  :faint   => 0
  :strong  => 10
  :violent => 25
}

// An order counts for as much as the mayor is trusted, and for more once the bags are packed.
fn Household.weight_of(self, warning: Warning) -> Int {
  match warning {
    :calm => 0
    :watch => @trust / 4
    :evacuate => @trust + @trust * min(@alarm.weeks_warned, 3) / 6
  }
}

fn Household.urge_to_leave(self, outlook: Outlook) -> Int {
  @weight_of(outlook.warning) + fear(outlook.shaking) + outlook.neighbors_gone / 4
}

pub fn Household.wants_to_leave(self, outlook: Outlook) -> Bool {
  @urge_to_leave(outlook) > @family.roots + if outlook.is_harvest { @family.stake } else { 0 }
}

// Lives through one week at home, and sets out for the quay if it wants to and the road has room.
pub fn Household.face_week(edit self, outlook: Outlook, road_room: Size) {
  require @place is :home
  claim @place
    == if (old self).wants_to_leave(outlook) and @family.members <= road_room {
      Place.quay
    } else {
      Place.home
    }

  wants_to_leave = @wants_to_leave(outlook)
  is_leaving = wants_to_leave and @family.members <= road_room
  if is_leaving { @place = :quay }
  @alarm = Alarm {
    highest: if Int(outlook.warning) > Int(@alarm.highest) {
      outlook.warning
    } else {
      @alarm.highest
    },
    latest: outlook.warning,
    weeks_warned: if outlook.warning is :calm { 0 } else { @alarm.weeks_warned + 1 },
    is_stuck: wants_to_leave and not is_leaving,
    has_left_harvest: is_leaving and outlook.is_harvest,
  }
}

// Every move but setting out from home, which is the household's own choice.
table can_move(from: Place, to: Place) -> Bool {
  :home     | :dead                       => true
  :quay     | :home or :mainland or :dead => true
  :mainland | :home or :emigrated         => true
  _         | _                           => false
}

pub fn Household.move_to(edit self, place: Place) {
  proved require can_move(@place, place)

  @place = place
}

// Other things being equal, a household that trusts the mayor less is never the first to go.
pub proof fn distrust_slows(wary: Household, trusting: Household, outlook: Outlook) {
  require wary.family == trusting.family and wary.alarm == trusting.alarm
  require wary.trust < trusting.trust
  claim if wary.wants_to_leave(outlook) { trusting.wants_to_leave(outlook) }
  claim if outlook.warning is :evacuate {
    wary.urge_to_leave(outlook) < trusting.urge_to_leave(outlook)
  }
}
