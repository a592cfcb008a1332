// Finds the days on which two vendors have one place.
import ./calendar { Day }
import ./difference { Span }
import ./names { Place, Vendor }
import ./places { Stay, has_stay }

// `first` comes before `second` by name.
pub data Clash { place: Place, first: Vendor, second: Vendor, span: Span }

pub fn Clash.other_than(self, vendor: Vendor) -> Vendor {
  if @first.key == vendor.key { @second } else { @first }
}

// `a`, `b` and `place` are keys, and the vendors may be in either order.
pub spec fn Clash.is_of(self, a: Str, b: Str, place: Str, day: Int) -> Bool {
  ((@first.key == a and @second.key == b) or (@first.key == b and @second.key == a))
    and @place.key == place
    and @span.from <= day < @span.until
}

pub spec fn lists(found: [Clash], a: Str, b: Str, place: Str, day: Int) -> Bool {
  any clash in found { clash.is_of(a, b, place, day) }
}

// Whether `a` has the place by one list of stays, and `b` is someone else who has it by the other.
pub spec fn share(of_a: [Stay], of_b: [Stay], a: Str, b: Str, place: Str, day: Int) -> Bool {
  a != b and has_stay(of_a, a, place, day) and has_stay(of_b, b, place, day)
}

// Returns a clash for each two stays that overlap. If the stays are unbroken runs, so are these.
pub fn among(stays: [Stay]) -> List<Clash> {
  claim every a: Text, b: Text, place: Text, day: Day {
    lists(result, a, b, place, day) == share(stays, stays, a, b, place, day)
  }

  in_order(caused_by(stays, stays))
}

// Returns the same for each stay of `own` with each of `others`.
pub fn between(own: [Stay], others: [Stay]) -> List<Clash> {
  claim every a: Text, b: Text, place: Text, day: Day {
    lists(result, a, b, place, day)
      == (share(own, others, a, b, place, day) or share(others, own, a, b, place, day))
  }

  in_order(caused_by(own, others) + caused_by(others, own))
}

fn in_order(take found: List<Clash>) -> List<Clash> {
  claim every clash: Clash { result.has(clash) == (old found).has(clash) }

  found.sorted_by(clash => (clash.span.from, clash.place.key, clash.first.key, clash.second.key))
}

// Returns the clashes in which one of `arriving` comes to a place where one of `present` is. It
// only looks at stays that overlap, since a place may have had any number of holders.
fn caused_by(arriving: [Stay], present: [Stay]) -> List<Clash> {
  claim are_caused_by(result, arriving, present)

  by_place = grouped_by_place(arriving)
  var found = List<Clash>()
  for at, stay in present {
    invariant are_caused_by(found, arriving, present[..at])

    at_place = by_place.get(stay.place.key) else continue
    arrivals = starting_within(stay.span, at_place).filter(each => arrives_after(each, stay))
    prove every arrival: Stay {
      arrivals.has(arrival) == (arriving.has(arrival) and comes_upon(arrival, stay))
    }

    found.append(arrivals.map(arrival => clash_of(arrival, stay)))
  }

  found
}

spec fn comes_upon(arrival: Stay, stay: Stay) -> Bool {
  arrival.place.key == stay.place.key
    and arrives_after(arrival, stay)
    and arrival.span.from < stay.span.until
}

spec fn are_caused_by(found: [Clash], arriving: [Stay], present: [Stay]) -> Bool {
  (every clash in found {
    any stay in present {
      any arrival in arriving {
        comes_upon(arrival, stay) and clash == clash_of(arrival, stay)
      }
    }
  })
    and every stay in present {
      every arrival in arriving {
        if comes_upon(arrival, stay) { found.has(clash_of(arrival, stay)) }
      }
    }
}

fn grouped_by_place(stays: [Stay]) -> Map<Text, List<Stay>> {
  claim every stay in stays { result.has(stay.place.key) }
  claim every place, group in result {
    is_by_first_day(group) and every stay: Stay {
      group.has(stay) == (stays.has(stay) and stay.place.key == place)
    }
  }

  stays.sorted_by(stay => stay.span.from).group_by(stay => stay.place.key)
}

spec fn is_by_first_day(stays: [Stay]) -> Bool {
  every i in 0..stays.size {
    every j in i + 1..stays.size { stays[i].span.from <= stays[j].span.from }
  }
}

fn starting_within(span: Span, stays: [Stay]) -> [Stay] {
  proved require is_by_first_day(stays)
  claim every stay: Stay {
    result.has(stay) == (stays.has(stay) and span.from <= stay.span.from < span.until)
  }

  low = stays.partition_point(stay => stay.span.from < span.from)
  high = stays.partition_point(stay => stay.span.from < span.until)
  stays[low..high]
}

// Vendors who come on one day arrive in order of name, so that their clash is only found once.
fn arrives_after(a: Stay, b: Stay) -> Bool {
  a.vendor.key != b.vendor.key and (a.span.from, a.vendor.key) > (b.span.from, b.vendor.key)
}

fn clash_of(arrival: Stay, present: Stay) -> Clash {
  (a, b) = (arrival.vendor, present.vendor)
  (first, second) = if a.key < b.key { (a, b) } else { (b, a) }
  span = Span { from: arrival.span.from, until: min(arrival.span.until, present.span.until) }
  Clash { place: present.place, first, second, span }
}
