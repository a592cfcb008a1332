// What the office knew at the end of one day. Every answer is worked out from this alone.
import ./calendar { Day }
import ./clashes { Clash }
import ./names { Place, Vendor }
import ./noted
import ./notes { Note }
import ./places { Stay }
import ./rules { Rules }
import ./timeline { Timeline, periods_of }

pub type Office {
  pub readonly rules: Rules,
  pub readonly notes: List<Note>,
  pub readonly today: Day,
}
  claim every note in @notes { note.recorded <= @today }

pub fn Office.new(take rules: Rules, all_notes: [Note], today: Day) -> Office {
  claim identical(result.rules, old rules) and result.today == today
  claim result.notes == all_notes.filter(note => note.recorded <= today)

  Office { rules, notes: notes.known_on(all_notes, today), today }
}

pub proof fn later_notes_change_nothing(
  rules: Rules,
  known: [Note],
  later: [Note],
  all: [Note],
  day: Day,
) {
  require all == known + later, every note in later { note.recorded > day }
  claim identical(Office.new(rules, all, day), Office.new(rules, known, day))
}

pub fn Office.vendor(self, typed: Str) -> Vendor? {
  notes.first_spelling(@notes, try Vendor.named(typed))
}

pub fn Office.timeline(self, vendor: Vendor) -> Timeline {
  claim timeline.is_of(result, @rules, @notes, vendor)

  timeline.of_vendor(@rules, @notes, vendor)
}

// Whether a condition held on a day, and whether the office thought so at the end of that day.
pub data Holding { holds: Bool, as_known_then: Bool }

// It has a holding for each condition, in the order of the rules.
pub data Standing { vendor: Vendor, holdings: List<Holding> }

// "As known then" is what the notes that were recorded by the end of `day` would say alone.
pub spec fn Standing.is_right(self, rules: Rules, all: [Note], day: Day) -> Bool {
  known_then = all.filter(note => note.recorded <= day)
  @holdings.size == rules.conditions.size and every at, condition in rules.conditions {
    @holdings[at].holds == noted.holds(rules, all, @vendor, condition.name, day)
      and @holdings[at].as_known_then
        == noted.holds(rules, known_then, @vendor, condition.name, day)
  }
}

pub fn Office.standing(self, vendor: Vendor, day: Day) -> Standing {
  claim result.vendor == vendor and result.is_right(@rules, @notes, day)

  @standing_from(vendor, notes.about(@notes, vendor), day)
}

// Returns every vendor's standing, in order of name.
pub fn Office.standings(self, day: Day) -> List<Standing> {
  claim every standing in result { standing.is_right(@rules, @notes, day) }
  claim every note in @notes {
    any standing in result { standing.vendor.key == note.vendor.key }
  }

  @notes
    .group_by(note => note.vendor.key)
    .map((_, vendor_notes) => @standing_from(vendor_notes[0].vendor, vendor_notes, day))
    .sorted_by(standing => standing.vendor.key)
}

fn Office.standing_from(self, vendor: Vendor, vendor_notes: [Note], day: Day) -> Standing {
  proved require vendor_notes == @notes.filter(note => note.vendor.key == vendor.key)
  claim result.vendor == vendor and result.is_right(@rules, @notes, day)

  known_then = notes.known_on(vendor_notes, day)
  proof noted.other_vendors_are_ignored(@rules, vendor_notes, @notes, vendor)
  proof noted.other_vendors_are_ignored(
    @rules,
    known_then,
    @notes.filter(note => note.recorded <= day),
    vendor,
  )
  now = timeline.from_notes(@rules, vendor_notes)
  then = timeline.from_notes(@rules, known_then)
  prove timeline.is_of(now, @rules, vendor_notes, vendor),
    timeline.is_of(then, @rules, known_then, vendor)
  holdings = @rules.conditions.map(condition => Holding {
    holds: periods_of(now, condition.name).has(day),
    as_known_then: periods_of(then, condition.name).has(day),
  })

  Standing { vendor, holdings }
}

pub fn Office.clashes(self) -> List<Clash> {
  claim every a: Vendor, b: Vendor, place: Text, day: Day {
    clashes.lists(result, a.key, b.key, place, day)
      == noted.is_clash(@rules, @notes, a, b, place, day)
  }

  clashes.among(places.of_all(@rules, @notes))
}

// Who had each place on one day, and who held the condition with no place. All are in order of
// name.
pub data Occupancy { places: List<Holders>, without_place: List<Vendor> }
pub data Holders { place: Place, vendors: List<Vendor> }

pub fn Office.occupancy(self, day: Day) -> Occupancy {
  claim every holders in result.places {
    every vendor: Vendor {
      (any holder in holders.vendors { holder.key == vendor.key })
        == noted.has_place(@rules, @notes, vendor, holders.place.key, day)
    }
  }

  stays = places.of_all(@rules, @notes).filter(stay => stay.span.from <= day < stay.span.until)
  by_place = stays.group_by(stay => stay.place.key)
  prove every vendor: Vendor, place: Text {
    has_vendor(by_place.get(place) else [], vendor)
      == noted.has_place(@rules, @notes, vendor, place, day)
  }

  listed = @named_places().map(place => holders_of(place, by_place.get(place.key) else []))
  with_place = Set.of(stays.map(stay => stay.vendor.key))
  without_place = @holders_of_placed(day).filter(vendor => not with_place.has(vendor.key))
  Occupancy { places: listed, without_place }
}

fn holders_of(place: Place, stays: [Stay]) -> Holders {
  claim result.place == place
  claim every vendor: Vendor {
    (any holder in result.vendors { holder.key == vendor.key }) == has_vendor(stays, vendor)
  }

  Holders { place, vendors: stays.map(stay => stay.vendor).sorted_by(vendor => vendor.key) }
}

spec fn has_vendor(stays: [Stay], vendor: Vendor) -> Bool {
  any stay in stays { stay.vendor.key == vendor.key }
}

// Returns each place in a note that hasn't been withdrawn or corrected.
fn Office.named_places(self) -> List<Place> {
  var named = notes.events(@notes).filter_map(event => event.place).sorted_by(place => place.key)
  named.dedup_by(place => place.key)
  named
}

// Returns the vendors who hold the condition that has a place.
fn Office.holders_of_placed(self, day: Day) -> List<Vendor> {
  at = @rules.conditions.find_where(condition => condition.name == @rules.placed_name)
    else return []
  @standings(day).filter(standing => standing.holdings[at].holds).map(standing => standing.vendor)
}
