# Cooling redundancy permits

An HTTP service on Postgres that approves chiller and pump maintenance only when every affected hall could still survive one more equipment failure.

A hall's cooling is the lesser of its running chiller and pump capacity. A permit is approved only if, through its whole window and with all other approved permits, that stays above the hall's load after the largest remaining unit of either kind fails. [NOTES.md](NOTES.md) has the open questions and the finer rules.

## Running it
It needs Postgres 14 or later, and creates its own tables. Several copies can share a database.

    stet build
    export ADMIN_TOKEN=$(openssl rand -hex 16)
    DATABASE_URL=postgres://user:password@localhost/permits tmp/main

It listens on 127.0.0.1:8080, unless you set HOST or PORT. In another shell, with the same ADMIN_TOKEN:

    api() { curl -s -H "Authorization: Bearer $1" "127.0.0.1:8080$2" "${@:3}"; echo; }
    hire() { api $ADMIN_TOKEN /accounts --json "{\"name\":\"$1\",\"role\":\"$2\"}" | sed 's/.*"token":"\([^"]*\)".*/\1/'; }
    ELI=$(hire Eli engineer) TOM=$(hire Tom technician) SUE=$(hire Sue supervisor)

    api $ELI /halls --json '{"name":"Hall A","load_kw":400}'
    for kind in chiller pump; do for n in 1 2 3; do
      api $ELI /units --json '{"name":"'$kind-$n'","kind":"'$kind'","serves":[{"hall_id":1,"capacity_kw":500}]}'
    done; done
    for unit in 1 2; do
      api $TOM /permits --json '{"unit_id":'$unit',"starts_at":"2035-05-01T08:00:00Z","ends_at":"2035-05-01T12:00:00Z","work":"Clean the tubes"}'
    done

    api $SUE /permits/1/approve -X POST    # approved
    api $SUE /permits/2/approve -X POST    # 409: Hall A would be 400 kW short at 2035-05-01T08:00:00.000Z
    api $SUE '/spare-cooling?starts_at=2035-04-30T00:00:00Z'    # 100 kW spare, because of permit 1

## Routes
Every route takes a bearer token, apart from `GET /healthz`. Heat is in whole kW, and times are RFC 3339.

| Route | Who | What it does |
|-|-|-|
| `POST /accounts`, `GET /accounts` | admin | Adds `{name, role}` and returns its token, or lists accounts |
| `POST`, `DELETE /accounts/:id/token` | admin | Replaces or revokes a token |
| `POST /halls`, `PATCH /halls/:id` | engineer | Records `{name, load_kw}` |
| `POST /units`, `PATCH /units/:id` | engineer | Records `{name, kind, is_in_service, serves: [{hall_id, capacity_kw}]}` |
| `POST /permits` | technician | Requests `{unit_id, starts_at, ends_at, work}` |
| `POST /permits/:id/approve` | supervisor | Approves it, or refuses with 409 and `shortfalls`: each short hall, its worst time, and the kW it lacks |
| `POST /permits/:id/cancel` | its technician, or a supervisor | Withdraws or turns down a permit whose work hasn't begun |
| `POST /permits/:id/finish` | its technician, or a supervisor | Says that the unit is running again, before the window ends |
| `GET /spare-cooling` | supervisor | Lists the halls, least spare cooling first, with the permits that cause it. It covers the next seven days, or `?starts_at=&ends_at=` |
| `GET /halls`, `/units`, `/permits`, each also with `/:id` | any role | Units filter by `hall_id`, and permits by `status`, `unit_id` and `requested_by`. A single permit has its `shortfalls` as they are now |
| `GET /permits/:id/decisions` | any role | Lists who decided what, when and why |

A list has up to 100 `items`. Pass its `next` as `?after=` for more. A write that's retried under the same `idempotency-key` header isn't done twice, except that replacing a token gives a new one each time.

## When a load or a unit changes
The change is always saved, since it's a fact. In the same transaction, approved permits that haven't begun are checked again in the order they were approved. One that no longer passes is **suspended** until a supervisor approves it again. Work that's under way stays approved, since its unit is already offline, and is reported as **at risk** if a hall is now short. The reply to the `PATCH` lists both kinds.

## How it's checked
**Proved,** for the halls, units and permits that were read from the database (the rule is in src/rule.stet):
- The check finds no shortfall exactly when every hall that the unit serves stays above its load after the worst single failure, at every instant of the window. Whichever unit fails, the rest then still carry the load, and earlier approvals stay safe.
- Each shortfall names such a hall, a time in the window, and the true amount at that time.
- A permit is only saved as approved after that check has passed for it, in the same transaction.
- After a change, work that has begun is kept, every other approval is either kept or named for suspension, and those that are kept pass the rule in the halls that were checked.
- The spare cooling that's worked out for a hall is its true least in the period.

**Kept by the database:** approvals and changes run as serializable transactions, so simultaneous ones can't slip past the rule together. A permit's status matches its latest decision, and a decision can't be changed or deleted.

**Only tested:** reading the right rows and choosing the halls to check again, saving suspensions, that no more is suspended than need be, that a refusal lists every short hall at its worst time, the report's order and causes, roles, canceling and finishing, and the JSON. The tests compare random days with a plain model, race two real copies of the server, and run a campus of 1,000 halls, where the slowest request takes under 2 s.
