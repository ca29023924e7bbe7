# Cooling redundancy permits

An HTTP service on Postgres that approves chiller and pump maintenance only when every affected hall could still survive one more equipment failure.

A hall's cooling is the lesser of its running chiller and pump capacity. A permit is approved only if, through its whole window and with all other approved permits, that stays above the hall's load after the largest remaining unit of either kind fails. [NOTES.md](NOTES.md) has the open questions and the finer rules.

## Running it
It needs Postgres 14 or later, and creates its own tables. Several copies can share a database.

    stet build
    export ADMIN_TOKEN=$(openssl rand -hex 16)
    DATABASE_URL=postgres://user:password@localhost/permits tmp/main

It listens on 127.0.0.1:8080, unless you set HOST or PORT. In another shell, with the same ADMIN_TOKEN:

    api() { curl -s -H "Authorization: Bearer $1" "127.0.0.1:8080$2" "${@:3}"; echo; }
    hire() { api $ADMIN_TOKEN /accounts --json "{\"name\":\"$1\",\"role\":\"$2\"}" | sed 's/.*"token":"\([^"]*\)".*/\1/'; }
    ELI=$(hire Eli engineer) TOM=$(hire Tom technician) SUE=$(hire Sue supervisor)

    api $ELI /halls --json '{"name":"Hall A","load_kw":400}'
    for kind in chiller pump; do for n in 1 2 3; do
      api $ELI /units --json '{"name":"'$kind-$n'","kind":"'$kind'","serves":[{"hall_id":1,"capacity_kw":500}]}'
    done; done
    for unit in 1 2; do
      api $TOM /permits --json '{"unit_id":'$unit',"starts_at":"2035-05-01T08:00:00Z","ends_at":"2035-05-01T12:00:00Z","work":"Clean the tubes"}'
    done

    api $SUE /permits/1/approve -X POST    # approved
    api $SUE /permits/2/approve -X POST    # 409: Hall A would be 400 kW short at 2035-05-01T08:00:00.000Z
    api $SUE '/spare-cooling?starts_at=2035-04-30T00:00:00Z'    # 100 kW spare, because of permit 1

## Routes
Every route takes a bearer token, apart from `GET /healthz`. Heat is in whole kW, and times are RFC 3339.

| Route | Who | What it does |
|-|-|-|
| `POST /accounts`, `GET /accounts` | admin | Adds `{name, role}` and returns its token, or lists accounts |
| `POST`, `DELETE /accounts/:id/token` | admin | Replaces or revokes a token |
| `POST /halls`, `PATCH /halls/:id` | engineer | Records `{name, load_kw}` |
| `POST /units`, `PATCH /units/:id` | engineer | Records `{name, kind, is_in_service, serves: [{hall_id, capacity_kw}]}` |
| `POST /permits` | technician | Requests `{unit_id, starts_at, ends_at, work}` |
| `POST /permits/:id/approve` | supervisor | Approves it, or refuses with 409 and `shortfalls`: each short hall, its worst time, and the kW it lacks |
| `POST /permits/:id/cancel` | its technician, or a supervisor | Withdraws or turns down a permit whose work hasn't begun |
| `POST /permits/:id/finish` | its technician, or a supervisor | Says that the unit is running again, before the window ends |
| `GET /spare-cooling` | supervisor | Lists the halls, least spare cooling first, with the permits that cause it. It covers the next seven days, or those from `?starts_at=`, or up to `ends_at` |
| `GET /halls`, `/units`, `/permits`, each also with `/:id` | any role | Units filter by `hall_id`, and permits by `status`, `unit_id` and `requested_by`. A single permit has its `shortfalls` as they are now |
| `GET /permits/:id/decisions` | any role | Lists who decided what, when and why |

A list has up to 100 `items`. Pass its `next` as `?after=` for more. A write that's retried under the same `idempotency-key` header isn't done twice, except that replacing a token gives a new one each time.

## When a load or a unit changes
The change is saved whatever it does to the permits, since it's a fact. In the same transaction, approved permits that haven't begun are checked again in the order they were approved. One that no longer passes is **suspended** until a supervisor approves it again. Work that's under way stays approved, since its unit is already offline, and is reported as **at risk** if a hall is now short. The reply to the `PATCH` lists both kinds.

The recheck is given a minute of computing and five minutes in all, and may have other writes wait for up to 15 s. If that isn't enough, or it still keeps conflicting with them, the reply is a 5xx, and the change has to be sent again. For scale, it takes about 2 s to check 2,000 permits and six year-long overhauls in 100 halls that share every unit, and about 8 s to suspend as many in 50 halls.

Any other request gets 10 s of computing. A permit whose window spans 3,000 others, in each of 500 halls, takes about 1.5 s to show or approve.

## How it's checked
The numbers are those of the rules in NOTES.md. src/rule.stet states the cooling rule, and the top of src/main.stet has the claims that bind every route, including any that's added later.

### Proved
- **Approving (1, 6).** On every route, a permit is saved as approved only if each hall that its unit serves stays above its load after the worst single failure, at every instant of the window. It's saved as refused only if one doesn't. That goes by the halls and the approved work that were read for this permit in the same transaction, and since any other decision there. Whichever unit fails, the rest then still carry the load, and earlier approvals stay safe.
- **Refusing (6).** A saved refusal names every short hall and no other, with a time at which it's at its worst and the true amount then. The approve route answers with the verdict and the shortfalls that it saved.
- **Changing a load or a unit (3).** `PATCH /halls` and `PATCH /units` only succeed after they've checked again each hall that they touch, for all future times, and saved every suspension that was found. Their replies have what that check found. The compiler refuses any other handler that takes the equipment tables for writing, apart from the two that add a hall or a unit. Adding a unit never lowers a hall's cooling.
- **Suspending (3, 4).** The approvals that are kept and haven't begun pass the rule in those halls. On every route, one is suspended only if it hasn't begun, and is unsafe beside work that's kept and that has begun or comes before it in line. A change that leaves them all safe suspends none. Work under way is listed as at risk exactly when the rest of it is unsafe in those halls.
- **A permit's life (4).** On every route, only a permit that's pending, refused or suspended, and isn't over, can be approved. Approved work can be canceled only before it starts, and finished only while it's under way.
- **A permit's page** has the true shortfalls of its whole window if it's waiting, of what's left if it's under way, and otherwise none.
- **The report (7)** has every hall that was read, least spare cooling first, each with its true least in the period. That period is just what's left of the one asked for. Any route that calls `outlook.ranking` has to pass it the approved work that was read for those halls and that period.

### Where the proofs stop
- **At the SQL.** The proofs know which reads and writes were called, and that the halls and outages are just the rows that came back. That each statement asks for the right rows, in the right order, or writes the right ones, is only tested.
- **At the clock.** In the proofs, "has begun" goes by the server's clock as it's read during the transaction. The database looks again as the commit begins, so only work that starts during the commit itself can still be suspended or canceled.
- **At success.** The proofs say what may be saved, and not that a request gets that far within its limits.
- **At the reply's value.** Writing it as JSON is only tested.
- **At the lists in src/main.stet.** A handler that's added to one of the `except` lists needs a claim of its own, and so would a new function in src/access.stet that hands out a table for writing.

### Checked by the database, at each commit
- Transactions are serializable, so simultaneous approvals and changes can't slip past the rule together (2). package.stet rules out the library's weaker levels.
- A permit's status matches its latest decision and follows its life, so a canceled or finished one never comes back. Its unit, window and technician never change.
- Approved work isn't suspended or canceled once its start has passed on the database's clock (4). A request that's overtaken by that start is run again, and finds the work under way.
- Only a technician's account can request, a supervisor's approve or refuse, and an engineer's suspend. A permit is closed by its own technician or a supervisor, and a role never changes (5).
- A refusal or a suspension has at least one shortfall, and a decision or a shortfall can't be changed or deleted (6).

The database doesn't check the cooling rule itself, so another program that writes to it could break that.

### Only tested
Besides the SQL and the JSON: races, tokens and who may call each route, that the line is in the order of latest approval, that a time is the *first* of a hall's worst, that a suspension's amounts count all the work ahead of it, and the report's causes and `spare_without_permits_kw`.
- In every scene, the test database works the cooling rule out again in SQL at each commit (src/audit.tests).
- Two searches find the routes by themselves. One sends generated requests under that audit, and the other looks for a role that can do another's job, or a reply that shows a token's hash.
- Random days are compared with a plain model that fails each unit in turn.
- Races run in scenes, which try only about a dozen orders each, and between two real copies of the server.
- A campus of 1,000 halls runs through the built server, and so do a schedule that takes seconds to check again and a window that spans years of other work. Scenes slow the database down, to hold up a recheck or to have work start during a request.
