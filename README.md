# Cooling redundancy permits

This is an HTTP service that decides when a data center's chillers and pumps may be taken offline for maintenance. It keeps its data in Postgres. It allows the work only if every hall that the unit serves could still survive one more equipment failure.

An engineer records the halls, their heat loads and the units that cool them. A technician requests a **permit** to take one unit offline for a window of time, and a supervisor approves it. The technician then starts the work, up to 30 minutes before the window, and finishes it by handing the unit back. The unit counts as offline from the start until the hand-back, however early or late that is.

A hall's cooling is the lesser of its running chiller capacity and its running pump capacity. Its **spare cooling** is what would be left above its load if the largest remaining unit of either kind failed. A hall with 0 or less is **short**. A permit is refused if it would leave a hall short at any time in its window, counting all other approved and started work. [NOTES.md](NOTES.md) has the finer rules.

## Running it
The service needs Postgres 14 or later, and creates its own tables in the database that you give it.

    stet build
    export ADMIN_TOKEN=$(openssl rand -hex 16)
    DATABASE_URL=postgres://user:password@localhost/permits tmp/main

It listens on 127.0.0.1:8080, unless you set HOST or PORT. Several copies can share a database. To upgrade from a version that had no starts, or no early ones, stop all of its copies first, since they would count started work's units as running. They can't start again afterward.

### From a request to the hand-back
Run this in another bash shell that has the same ADMIN_TOKEN. It needs curl 7.82 or later, and a new database, so that the ids count from 1. The comment after a call is part of its reply.

```bash
api() { curl -s -H "Authorization: Bearer $1" "127.0.0.1:${PORT:-8080}$2" "${@:3}"; echo; }
hire() { api $ADMIN_TOKEN /accounts --json '{"name":"'$1'","role":"'$2'"}' | sed 's/.*"token":"\([^"]*\)".*/\1/'; }
in_hours() { date -u -d "+$1 hours" +%FT%TZ 2>/dev/null || date -u -v+$1H +%FT%TZ; }
ELI=$(hire Eli engineer) TOM=$(hire Tom technician) SUE=$(hire Sue supervisor)

# Eli records a hall of 400 kW, with three chillers and three pumps of 500 kW each.
api $ELI /halls --json '{"name":"Hall A","load_kw":400}'
for kind in chiller pump; do for n in 1 2 3; do
  api $ELI /units --json '{"name":"'$kind-$n'","kind":"'$kind'","serves":[{"hall_id":1,"capacity_kw":500}]}'
done; done

# Tom requests two of the chillers for the next four hours.
window='"starts_at":"'$(in_hours 0)'","ends_at":"'$(in_hours 4)'"'
api $TOM /permits --json '{"unit_id":1,'$window',"work":"Clean the tubes"}'  # "status":"pending"
api $TOM /permits --json '{"unit_id":2,'$window',"work":"Clean the tubes"}'  # "status":"pending"

# Sue approves the first. The second is refused with 409, since it would leave only one chiller.
api $SUE /permits/1/approve -X POST  # "status":"approved"
api $SUE /permits/2/approve -X POST  # Hall A would be 400 kW short
api $SUE /spare-cooling              # "spare_kw":100

# Tom starts the work, and then hands the chiller back. That makes room for the second permit.
api $TOM /permits/1/start -X POST    # "status":"started"
api $TOM /permits/1/finish -X POST   # "status":"finished"
api $SUE /permits/2/approve -X POST  # "status":"approved"
```

## What's proved, in short
The compiler proves these for every input, going by the records that a request read from the database:
- An approval, a start or an extension is granted only if no hall that the unit serves would be short, and is refused for cooling only if one would. The refusal has the right halls, times and amounts.
- Those checks and the report count started work as offline from its start, and with no end once it's late.
- After a change to a load or a unit, the approvals that are kept are still safe in the halls that it touches, supposing that late work had ended on time. One is suspended only if it wouldn't be safe.
- The report has each hall's true least spare cooling.

The database, and not a proof, keeps simultaneous requests from slipping past the rule together. It's only tested that the SQL reads and writes the right rows, that each route lets in the right roles, and that the replies' JSON is right. [How it's checked](#how-its-checked) has the detail, and `stet prove --thorough` and `stet test --thorough --scripts` run the checks.

## Routes
Every route takes a bearer token, apart from `GET /healthz`. Heat is in whole kW, and times are RFC 3339.

| Route | Who | What it does |
|-|-|-|
| `POST /accounts`, `GET /accounts` | admin | Adds `{name, role}` and returns its token, or lists accounts |
| `POST`, `DELETE /accounts/:id/token` | admin | Replaces or revokes a token |
| `POST /halls`, `PATCH /halls/:id` | engineer | Records `{name, load_kw}` |
| `POST /units`, `PATCH /units/:id` | engineer | Records `{name, kind, is_in_service, serves: [{hall_id, capacity_kw}]}` |
| `POST /permits` | technician | Requests `{unit_id, starts_at, ends_at, work}` |
| `POST /permits/:id/approve` | supervisor | Approves it, or refuses with 409 and `shortfalls`: each short hall, its worst time, and the kW it lacks |
| `POST /permits/:id/start` | its technician, or a supervisor | Starts an approved permit, from 30 minutes before its window until its end, or refuses as an approval does. It checks from now to the window's end |
| `POST /permits/:id/extend` | supervisor | Gives started work a later `{ends_at}`, or refuses as an approval does. It checks only the added time |
| `POST /permits/:id/cancel` | its technician, or a supervisor | Withdraws or turns down a permit that hasn't been started. To move one, cancel it and request another |
| `POST /permits/:id/finish` | its technician, or a supervisor | Hands back the unit of started work, however late |
| `GET /spare-cooling` | supervisor | Lists the halls, least spare cooling first, with the permits that cause it. It covers the next seven days, or those from `?starts_at=`, or up to `ends_at` |
| `GET /halls`, `/units`, `/permits`, each also with `/:id` | any role | Units filter by `hall_id`, and permits by `status`, `unit_id`, `requested_by` and `overdue=true` or `false`. A single permit has its `shortfalls` as they are now |
| `GET /permits/:id/decisions` | any role | Lists who decided what, when and why. An extension's, granted or refused, has `previous_ends_at` and the `ends_at` that was asked for |

Beside `shortfalls`, a 409 `not_enough_cooling` has `other_permit_ids`: every other permit that has a short hall's chiller or pump offline at the time named for that hall, in ascending order. It may be empty, and the saved decision doesn't keep it.

A start that's more than 30 minutes early gets 409 `not_startable`, with the time from which it can be sent. An **early start** leaves `starts_at` and `ends_at` as they were. The approval didn't cover the added minutes, so it gets 409 `not_enough_cooling` if other approved or started work needs the cooling then. The permit stays approved, and the crew can try again.

Every permit that's shown has `is_overdue`. Started work is **overdue** from its window's end until it's finished or extended, and its unit then counts as offline with no end.

A list has up to 100 `items`. Pass its `next` as `?after=` for more. A write that's retried under the same `idempotency-key` header isn't done twice, and usually gets its first reply. So a repeated request for a permit says `pending`, and a repeated change has its lists as they were then. Replacing a token ignores the key, and gives a new one each time.

A **repeat** of a granted approval, start or extension gets the permit as it is now, if that still has the status that the first reply showed. Otherwise it gets 409 `superseded`, with the present status in the message. A key lasts a day. A repeated refusal gets its first reply, even if there's room by then, so **a new attempt needs a new key.** A reply of over a megabyte isn't kept: a repeat of such a change gets 409 `already_done`, and a repeat of such a refusal gets 409 `already_refused` for ten minutes, and is then a new attempt.

## When a load or a unit changes
The change is saved whatever it does to the permits, since it's a fact. In the same transaction, what's left of each approved permit that isn't started is checked again, in the order they were approved. One that no longer passes is **suspended** until a supervisor approves it again. That's decided as if overdue work had ended on time. Started work stays started, since its unit is already offline, and is reported as **at risk** if a hall is short between now and its window's end, or at any time from now on if it's overdue. The reply to the `PATCH` lists both kinds. There and in its decision, a suspension names only its ten worst halls, taking the lowest ids on a tie. The permit's page has them all.

Beside those `permits`, the reply has `short_halls`: each hall that the change touches and that's now short even with no permit counted, whether or not it was before. Each has `hall_id`, `hall_name` and `shortfall_kw`, in order of id.

Changes take turns, and no other write can make one fail. While one is being saved, every other write to the halls, the units or the permits waits, on every copy. One that's still waiting after 30 s gets 503, and can be sent again. If enough are waiting to use up a copy's database connections, its reads wait too.

### Sizes at which a change fails
A change is given a minute of computing and 256 MB, and 30 minutes in all once it has a database connection. Only the halls that it touches count, and their permits that are started or still to come. These were measured on a four-core machine, with halls that share all of their units:

| The permits | Saved | Fails |
|-|-|-|
| Approved, and few overlap | 3,000 in 500 halls (2 s), 70,000 in 1,000 (54 s), 100,000 in 10 (52 s) | Suspending 150,000 in 10 halls, for memory. Expect it from about 70,000 in 1,000 halls too, for computing |
| Approved, and each overlaps all the others | 1,000 in one hall (1 s), 300 in 100 (3 s), 150 in 500 (2 s) | 1,000 in 100 halls, for computing |
| Started, and all at risk | 1,000 in 1,000 halls (22 s), 1,500 in 500 (23 s) | 2,000 in 1,000 halls, or 3,000 in 500, for computing |

Such a change gets 500, nothing is saved, and sending it again won't help. **The old load or unit still counts, so a start may be granted that isn't safe.** The engineer should at once tell the supervisors and crews to start no work in those halls. A supervisor then cancels approved permits, the latest first, and finishes work that has been handed back, until the schedule is under those sizes. The engineer sends the change again, and the canceled permits can then be requested anew.

Any other request gets 10 s of computing. A permit whose window spans 3,000 others, in each of 500 halls, takes about 1.5 s to show, approve or start.

## How it's checked
The numbers are those of the rules in NOTES.md. src/rule.stet states the cooling rule, and the top of src/main.stet has the claims that bind every route, including any that's added later.

### Proved
Work is **safe** for a time if each hall that its unit serves stays above its load at every instant of that time, with all other approved and started work going on, whichever one more unit fails. Each rule goes by the records that a request read, and the next section says what that leaves out.

- **Approving (1).** On every route, an approval is saved only if the permit's whole window is safe, and a refusal only if it isn't. The check is made in the same transaction, after any earlier decision there. Earlier approvals that were safe stay so.
- **Starting and extending (1, 2).** The same goes for a start, from now to the window's end even if it's early. It goes for an extension too, from the permit's end, or from now if that's later, to the end that was asked for.
- **Early starts and overruns (3).** Started work counts as offline from its window's start, or from its saved start time if that's sooner. It counts until its window's end, or with no end once it's overdue. That holds for approvals, starts, extensions, pages, at-risk lists and the report.
- **Refusing (5).** A refusal names every short hall and no other, with a time at which it's at its worst and the true amount then. It lists just the other permits that have one of those halls' units offline at that hall's time, once each and in order. The approve, start and extend handlers return the verdict and the shortfalls that they saved.
- **Changing a load or a unit (2).** `PATCH /halls` and `PATCH /units` only succeed after they've checked again each hall that they touch, for all future times, and saved every suspension that was found. They ask for the lock that holds other writes off before they read or write the record (9). Their replies have what that check found, and just those of the halls that are short with no permit counted, with the true amounts. No other route can write to the equipment records, apart from the two that add a hall or a unit. Adding a unit never lowers a hall's cooling.
- **Suspending (2).** After a change, what's left of each permit that's still approved is safe in those halls, supposing that overdue work had ended on time. On every route, a permit is suspended only if it isn't started or over, and the rest of it is unsafe beside the started work and the earlier approvals that are kept. So a change that leaves them all safe suspends none. A suspension names its ten worst halls, or all if there are fewer.
- **Work at risk (3).** A change lists only started work as at risk, and exactly when the rest of it is unsafe in those halls.
- **A permit's life (3, 8).** On every route, only a permit that's pending, refused or suspended, and isn't over, can be approved. Only an approved one can be started, no more than 30 minutes before its window, and not once that has ended. Only started work can be extended or finished, and it can't be canceled.
- **A permit's page** says whether it's overdue, and has its true shortfalls. They're for the whole window if it can still be approved, for what's left if it's approved or started, and from now on if it's overdue. Any other permit shows none.
- **The report (6)** has every hall, least spare cooling first, each with its true least in what's left of the period that was asked for. It counts all approved and started work.

### Where the proofs stop
- **At reading the records.** The proofs know which reads were made, and that the halls and the work are just the rows that came back. That the SQL asks for the right rows, in the right order, is only tested.
- **At saving.** A decision is proved as far as the call that saves it, `history.record` or `history.suspend`, which is given a decision with the right outcome and shortfalls, a start's time, and an extension's old and new ends. That the permit then gets the right status, end and start time isn't proved. Nor is who may decide, who's recorded as deciding, or what's written to the equipment records. The database checks some of that, as listed below, and the rest is only tested.
- **At the clock.** In the proofs, "now" is the server's clock as it's read during the transaction. So work that becomes overdue while another request is being saved counts for that request as still on time.
- **At success.** The proofs say what may be saved, and not that a request gets that far within its limits. So that a change is saved whatever else is being sent (9) is only tested.
- **At the reply's value.** Its HTTP status, its JSON and a refusal's wording are only tested. So is a repeat (10), apart from its last step: the permit that's shown was read again, and has the status that the first reply showed.
- **At the lists in src/main.stet.** A handler that's added to one of the `except` lists needs a claim of its own, and so would a new function in src/access.stet that hands out a table for writing.

### Checked by the database, at each commit
src/rules_in_force.stet has these rules, apart from the first and the tables' own constraints.
- Transactions are serializable, so simultaneous approvals, starts and extensions can't slip past the rule together (1). package.stet rules out the library's weaker levels, except for a change to a load or a unit.
- While such a change holds its lock, nothing else can write a hall, a unit, a permit or a decision. A write that began before the change was saved is run again (1, 9).
- A permit's status matches its decisions and follows its life, so a canceled or finished one never comes back, and started work can only be finished (3, 8).
- Its unit, start and technician never change. Its end changes only while it's started, and just as an `extended` decision says (7).
- Only an approved permit becomes started, and a start time that's saved on it is no more than 30 minutes before its window (8). That time is from the server's clock.
- Work isn't started once its window has ended on the database's clock (8). A start that's overtaken by that end is run again, and finds the window over.
- Only a technician's account can request, a supervisor's approve, refuse or extend, and an engineer's suspend. A permit is started or closed by its own technician or a supervisor, and a role never changes (4).
- A refusal or a suspension has at least one shortfall, and a decision or a shortfall can't be changed or deleted (5).

The database doesn't check the cooling rule itself, so another program that writes to it could break that.

### Only tested
No proof covers these:
- The SQL statements, the replies' JSON and the upgrade of an old database.
- Races between requests.
- Tokens, and who may call each route.
- That the route accepts a start as soon as the 30 minutes begin, and what it says before then.
- That permits are checked again in the order of their latest approval.
- That the time named for a hall is the *first* of its worst.
- That a suspension's amounts count all the work ahead of it.
- The order of a suspension's halls, and of `short_halls`.
- The `overdue` filter. Nor is `is_overdue` proved in lists, in the report, or in the reply to a request, a cancellation or a finish.
- The report's causes, and its `spare_without_permits_kw`.

Most tests are **scenes**, which run the real server beside a real database, on a simulated clock and network.
- In every scene but the upgrade's, the database works the cooling rule out again in SQL at each commit (src/audit.tests).
- Two searches find the routes by themselves. One sends generated requests under that audit. The other looks for a role that can do another's job, or a reply that shows a token's hash.
- Random days are compared with a plain model that fails each unit in turn.
- Random lives of a permit have each of their requests repeated after every step.
- Random traffic, with every kind of write, is sent beside a slow change.
- Races are run in scenes, which try only about a dozen orders each.
- Some scenes slow the database down. That holds up a recheck, or has work start, a window end or the 30 minutes begin during a request.

The scripts in test/ run the built server. They try:
- The example above.
- Races between two copies of the server.
- A campus of 1,000 halls.
- A schedule that takes seconds to check again.
- A window that spans years of other work, and is started early.
- 100 permits that are overdue at once.
- A breakdown that suspends 3,000 permits in 500 halls.
- A breakdown that suspends 2,000 permits while two copies take other writes.
