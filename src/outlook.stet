// Each hall's least spare cooling in a period, and the permits that cause it.
import json { Json }
import ./cooling
import ./plant { Hall, Kind, Outage, Window }
import ./rule { after_failure, is_during }
import ./worst_moment

// Spare cooling is what's left over the load after one more failure. A hall at 0 or less is short.
pub data Spare is Json {
  hall_id: Int,
  hall_name: Text,
  at: Moment,
  load_kw: Int,
  spare_kw: Int,
  spare_without_permits_kw: Int,
  permit_ids: List<Int>,
}

// The permits that hold the hall down to `least_kw`, at any time that it's that low. A permit isn't
// a cause if the other kind of unit is the limit, or if its unit is out of service anyway. One may
// be listed more than once.
fn causes(hall: Hall, outages: [Outage], period: Window, least_kw: Int) -> List<Int> {
  decreases period.ends_at.micros() - period.starts_at.micros()
  claim terminates

  nearby = worst_moment.outages_affecting(hall, outages, period)
  points = worst_moment.turning_points(nearby, period)
  if worst_moment.halves_if_busy(period, points) is some((early, late)) {
    // allow(deep-input): each half has about half of the points
    return causes(hall, nearby, early, least_kw) + causes(hall, nearby, late, least_kw)
  }

  var ids = Set<Int>()
  for kind in Kind.all {
    suspects = nearby.filter(outage => {
      hall.units.any(unit => unit.id == outage.unit_id and unit.kind == kind and unit.is_in_service)
    })

    for at in points {
      if cooling.firm_kw(hall.units, kind, cooling.offline_at(suspects, at)) != least_kw {
        continue
      }

      for outage in suspects {
        if outage.window.has(at) { ids.add(outage.permit_id) }
      }
    }
  }

  ids.keys()
}

// It has this hall's least spare cooling in the period, and a time at which it's that low.
spec fn is_least_of(spare: Spare, hall: Hall, counted: [Outage], period: Window) -> Bool {
  spare.hall_id == hall.id
    and spare.hall_name == hall.name
    and spare.load_kw == hall.load_kw
    and is_during(spare.at, period)
    and spare.spare_kw == after_failure(hall, counted, spare.at) - hall.load_kw
    and every at: Moment {
      if is_during(at, period) {
        spare.spare_kw <= after_failure(hall, counted, at) - hall.load_kw
      }
    }
}

pub spec fn is_ranking(spares: [Spare], halls: [Hall], counted: [Outage], period: Window) -> Bool {
  spares.size == halls.size
    and (every hall in halls {
      any spare in spares { is_least_of(spare, hall, counted, period) }
    })
    and (every spare in spares {
      any hall in halls { is_least_of(spare, hall, counted, period) }
    })
    and every i in 1..spares.size { spares[i - 1].spare_kw <= spares[i].spare_kw }
}

fn least_spare(hall: Hall, counted: [Outage], period: Window) -> Spare {
  claim is_least_of(result, hall, counted, period)

  outages = worst_moment.outages_affecting(hall, counted, period)
  low = worst_moment.low_point(hall, outages, period)
  usual_kw = cooling.cooling_kw(hall, [], period.starts_at)
  Spare {
    hall_id: hall.id,
    hall_name: hall.name,
    at: low.at,
    load_kw: hall.load_kw,
    spare_kw: low.cooling_kw - hall.load_kw,
    spare_without_permits_kw: usual_kw - hall.load_kw,
    permit_ids: if low.cooling_kw < usual_kw {
      Set.of(causes(hall, outages, period, low.cooling_kw)).keys().sorted()
    } else {
      []
    },
  }
}

// Every hall, with the least spare cooling first. In `counted`, overdue work has no end.
pub fn ranking(halls: [Hall], counted: [Outage], period: Window) -> List<Spare> {
  claim is_ranking(result, halls, counted, period)

  halls.map(hall => least_spare(hall, counted, period)).sorted_by(spare => spare.spare_kw)
}
