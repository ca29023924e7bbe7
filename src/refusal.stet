// How a refusal explains its shortfalls: in words, and by the other permits that are in the way.
import ./plant { Hall, Outage }
import ./rule { is_during, serves }
import ./shortage { Shortfall }

pub fn sentence(short: Shortfall) -> Text {
  "{short.hall_name} would be {short.shortfall_kw} kW short at {short.at}: one more failure "
    + "leaves {short.cooling_kw} kW of cooling, which has to be above its load of "
    + "{short.load_kw} kW."
}

// The outage has a unit of one of these short halls offline, at the time that's named for it.
spec fn is_in_the_way(outage: Outage, found: [Shortfall], halls: [Hall]) -> Bool {
  any short in found {
    is_during(short.at, outage.window)
      and any hall in halls { hall.id == short.hall_id and serves(outage.unit_id, hall) }
  }
}

// It has each other permit that's in the way once, in ascending order, and no more.
pub spec fn are_other_permits(
  ids: [Int],
  found: [Shortfall],
  wanted: Outage,
  halls: [Hall],
  outages: [Outage],
) -> Bool {
  (every i in 1..ids.size { ids[i - 1] < ids[i] }) and every id: Int {
    ids.has(id)
      == (id != wanted.permit_id and any outage in outages {
        outage.permit_id == id and is_in_the_way(outage, found, halls)
      })
  }
}

// The permits that a refusal of `wanted` points to, for the shortfalls that were found.
pub fn other_permit_ids(
  halls: [Hall],
  others: [Outage],
  wanted: Outage,
  found: [Shortfall],
) -> List<Int> {
  claim are_other_permits(result, found, wanted, halls, others)

  var ids = Set<Int>()
  for i, short in found {
    invariant every id: Int {
      ids.has(id) == any outage in others {
        outage.permit_id == id and is_in_the_way(outage, found[..i], halls)
      }
    }

    spec earlier = ids
    for j, hall in halls {
      invariant every id: Int {
        ids.has(id)
          == (earlier.has(id) or any outage in others {
            outage.permit_id == id and is_in_the_way(outage, [short], halls[..j])
          })
      }

      if hall.id == short.hall_id { ids.extend(permits_in(hall, others, short.at)) }
    }
  }

  ids.keys().filter(id => id != wanted.permit_id).sorted()
}

// The permits that have one of this hall's units offline at this moment.
fn permits_in(hall: Hall, outages: [Outage], at: Moment) -> List<Int> {
  claim every id: Int {
    result.has(id) == any outage in outages {
      outage.permit_id == id and is_during(at, outage.window) and serves(outage.unit_id, hall)
    }
  }

  outages
    .filter(outage => outage.window.has(at) and hall.is_served_by(outage.unit_id))
    .map(outage => outage.permit_id)
}
