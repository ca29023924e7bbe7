// Which halls would be short, and by how much: during a permit's work, or even with no permits.
import json { Json }
import sql { Row }
import server/row_ids
import ./cooling
import ./plant { Hall, Outage, Window }
import ./rule { after_failure, is_during, is_safe, serves, stays_cool }
import ./worst_moment

// A hall's worst moment, when its cooling after one more failure wouldn't be above its load.
pub data Shortfall is Json, Row {
  hall_id: Int,
  hall_name: Text,
  at: Moment,
  load_kw: Int,
  cooling_kw: Int,
  shortfall_kw: Int,
}

// A hall is never deleted, so a repeated request may always be shown its name.
pub Shortfall is row_ids.Searchable { skip hall_name }

// It names this hall, its worst time in the window, and just how much it's short by then.
pub spec fn is_true_of(short: Shortfall, hall: Hall, outages: [Outage], window: Window) -> Bool {
  short.hall_id == hall.id
    and short.hall_name == hall.name
    and is_during(short.at, window)
    and short.load_kw == hall.load_kw
    and short.cooling_kw == after_failure(hall, outages, short.at)
    and short.shortfall_kw == hall.load_kw - short.cooling_kw
    and short.shortfall_kw >= 0
    and every at: Moment {
      if is_during(at, window) { short.cooling_kw <= after_failure(hall, outages, at) }
    }
}

// Each of these shortfalls is true of a hall that the outage's unit serves, and each such hall that
// would be short has one. `outages` includes this one.
pub spec fn are_shortfalls_of(
  found: [Shortfall],
  outage: Outage,
  halls: [Hall],
  outages: [Outage],
) -> Bool {
  are_true = every short in found {
    any hall in halls {
      serves(outage.unit_id, hall) and is_true_of(short, hall, outages, outage.window)
    }
  }

  are_true and every hall in halls {
    if serves(outage.unit_id, hall) and not stays_cool(hall, outages, outage.window) {
      any short in found { short.hall_id == hall.id }
    }
  }
}

pub fn shortfall(hall: Hall, outages: [Outage], window: Window) -> Shortfall? {
  claim (result is none) == stays_cool(hall, outages, window)
  claim if result is some(short) { is_true_of(short, hall, outages, window) }

  low = worst_moment.low_point(hall, outages, window)
  if low.cooling_kw > hall.load_kw { return none }
  Shortfall {
    hall_id: hall.id,
    hall_name: hall.name,
    at: low.at,
    load_kw: hall.load_kw,
    cooling_kw: low.cooling_kw,
    shortfall_kw: hall.load_kw - low.cooling_kw,
  }
}

// One shortfall for each hall that `wanted`'s unit serves and that would be short in its window. So
// it's safe only if there are none. Each of `others` has its unit offline for just its window, so
// get those from `Schedule.as_of`, unless overruns are meant to be left out.
pub fn shortfalls(halls: [Hall], others: [Outage], wanted: Outage) -> List<Shortfall> {
  claim result.is_empty() == is_safe(wanted, halls, others + [wanted])
  claim are_shortfalls_of(result, wanted, halls, others + [wanted])

  // Most work is at other times, so it's left out once, and not again for each hall.
  var outages = others.filter(outage => outage.window.overlaps(wanted.window))
  outages.push(wanted)
  prove every hall in halls {
    every at: Moment {
      if is_during(at, wanted.window) {
        after_failure(hall, outages, at) == after_failure(hall, others + [wanted], at)
      }
    }
  } by {
    if is_during(at, wanted.window) {
      rule.same_units_same_cooling(hall, outages, at, others + [wanted], at)
    }
  }

  var found = List<Shortfall>()
  for hall in halls {
    if hall.is_served_by(wanted.unit_id)
        and shortfall(hall, outages, wanted.window) is some(short) {
      found.push(short)
    }
  }

  found
}

pub data ShortHall is Json { hall_id: Int, hall_name: Text, shortfall_kw: Int }

// A hall is never deleted, so a repeated request may always be shown its name.
pub ShortHall is row_ids.Searchable { skip hall_name }

spec fn is_lack_of(short: ShortHall, hall: Hall, now: Moment) -> Bool {
  short.hall_id == hall.id
    and short.hall_name == hall.name
    and short.shortfall_kw == hall.load_kw - after_failure(hall, [], now)
    and short.shortfall_kw >= 0
}

// The halls that are short even with no permit counted.
pub fn short_halls(halls: [Hall], now: Moment) -> List<ShortHall> {
  claim every short in result {
    any hall in halls { is_lack_of(short, hall, now) }
  }

  claim every hall in halls {
    after_failure(hall, [], now) > hall.load_kw
      or any short in result { is_lack_of(short, hall, now) }
  }

  var found = List<ShortHall>()
  for hall in halls {
    shortfall_kw = hall.load_kw - cooling.cooling_kw(hall, [], now)
    if shortfall_kw >= 0 {
      found.push(ShortHall { hall_id: hall.id, hall_name: hall.name, shortfall_kw })
    }
  }

  found
}
