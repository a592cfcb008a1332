// Finds the days on which two vendors have one place.
import ./difference { Span }
import ./notes { Place, Vendor }
import ./places { Stay }

// `first` comes before `second` by name.
pub data Clash { place: Place, first: Vendor, second: Vendor, span: Span }

pub fn Clash.other_than(self, vendor: Vendor) -> Vendor {
  if @first.key == vendor.key { @second } else { @first }
}

// Returns a clash for each two stays that overlap. If the stays are unbroken runs, so are these.
pub fn among(stays: [Stay]) -> List<Clash> { in_order(caused_by(stays, stays)) }

// Returns the same for each stay of `own` with each of `others`.
pub fn between(own: [Stay], others: [Stay]) -> List<Clash> {
  in_order(caused_by(own, others) + caused_by(others, own))
}

fn in_order(take found: List<Clash>) -> List<Clash> {
  found.sorted_by(clash => (clash.span.from, clash.place.key, clash.first.key, clash.second.key))
}

// Returns the clashes in which one of `arriving` comes to a place where one of `present` is. It
// only looks at stays that overlap, since a place may have had any number of holders.
fn caused_by(arriving: [Stay], present: [Stay]) -> List<Clash> {
  by_place = arriving.sorted_by(stay => stay.span.from).group_by(stay => stay.place.key)
  var found = List<Clash>()
  for stay in present {
    at_place = by_place.get(stay.place.key) else continue
    for arrival in starting_within(stay.span, at_place) {
      if arrives_after(arrival, stay) { found.push(clash_of(arrival, stay)) }
    }
  }

  found
}

fn starting_within(span: Span, by_first_day: [Stay]) -> [Stay] {
  low = by_first_day.partition_point(stay => stay.span.from < span.from)
  high = by_first_day.partition_point(stay => stay.span.from < span.until)
  by_first_day[low..high]
}

// Vendors who come on one day arrive in order of name, so that their clash is only found once.
fn arrives_after(a: Stay, b: Stay) -> Bool {
  a.vendor.key != b.vendor.key and (a.span.from, a.vendor.key) > (b.span.from, b.vendor.key)
}

fn clash_of(arrival: Stay, present: Stay) -> Clash {
  (a, b) = (arrival.vendor, present.vendor)
  (first, second) = if a.key < b.key { (a, b) } else { (b, a) }
  span = Span { from: arrival.span.from, until: min(arrival.span.until, present.span.until) }
  Clash { place: present.place, first, second, span }
}
