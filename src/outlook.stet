// Each hall's least spare cooling in a period, and the permits that cause it.
import json { Json }
import ./cooling
import ./plant { Hall, Kind, Outage, Window }
import ./rule { after_failure, is_during }

// Spare cooling is what's left over the load after one more failure. A hall at 0 or less is short.
pub data Spare is Json {
  hall_id: Int,
  hall_name: Text,
  at: Moment,
  load_kw: Int,
  spare_kw: Int,
  spare_without_permits_kw: Int,
  permit_ids: List<Int>,
}

// The permits that hold the hall down to `least_kw`, at any time that it's that low. A permit isn't
// a cause if the other kind of unit is the limit, or if its unit is out of service anyway.
fn causes(hall: Hall, outages: [Outage], period: Window, least_kw: Int) -> List<Int> {
  var ids = Set<Int>()
  for kind in Kind.all {
    suspects = outages.filter(outage => {
      hall.units.any(unit => unit.id == outage.unit_id and unit.kind == kind and unit.is_in_service)
    })

    for at in cooling.turning_points(suspects, period) {
      if cooling.firm_kw(hall.units, kind, cooling.offline_at(suspects, at)) != least_kw {
        continue
      }

      for outage in suspects {
        if outage.window.has(at) { ids.add(outage.permit_id) }
      }
    }
  }

  ids.keys().sorted()
}

fn least_spare(hall: Hall, approved: [Outage], period: Window) -> Spare {
  claim result.hall_id == hall.id and is_during(result.at, period)
  claim result.spare_kw == after_failure(hall, approved, result.at) - hall.load_kw
  claim every at: Moment {
    if is_during(at, period) {
      result.spare_kw <= after_failure(hall, approved, at) - hall.load_kw
    }
  }

  outages = cooling.outages_affecting(hall, approved, period)
  low = cooling.low_point(hall, outages, period)
  usual_kw = cooling.cooling_kw(hall, [], period.starts_at)
  Spare {
    hall_id: hall.id,
    hall_name: hall.name,
    at: low.at,
    load_kw: hall.load_kw,
    spare_kw: low.cooling_kw - hall.load_kw,
    spare_without_permits_kw: usual_kw - hall.load_kw,
    permit_ids: if low.cooling_kw < usual_kw {
      causes(hall, outages, period, low.cooling_kw)
    } else {
      []
    },
  }
}

// Every hall, with the least spare cooling first.
pub fn ranking(halls: [Hall], approved: [Outage], period: Window) -> List<Spare> {
  halls.map(hall => least_spare(hall, approved, period)).sorted_by(spare => spare.spare_kw)
}
