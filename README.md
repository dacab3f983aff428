# Phantom Pinball Switches

An HTTP service on Postgres that finds the failed diode behind a pinball machine's phantom hits. A restorer records a machine's grid of switches, and apprentices log which they held and which registered. The service keeps the single faults that fit, and proposes the next switches to hold.

## Running it

    export ADMIN_TOKEN=$(openssl rand -hex 16)   # a restorer's token, and the only one that manages accounts
    stet run                                     # builds it, and serves it on a development database

Postgres 14 or later has to be installed. To deploy, build with `stet release`, and set `DATABASE_URL`, `ADMIN_TOKEN` and `HOSTS`, the names that it answers to. It listens on `HOST` and `PORT`, by default 127.0.0.1:8080.

## A first diagnosis

    api() { route=$1; shift; curl -s "127.0.0.1:8080$route" -H "Authorization: Bearer $ADMIN_TOKEN" "$@"; echo; }

    api /machines --json '{"name": "Comet", "rows": 2, "columns": 2, "switches": [
      {"row": 1, "column": 1, "name": "Left sling"}, {"row": 1, "column": 2, "name": "Spinner"},
      {"row": 2, "column": 1, "name": "Outhole"},    {"row": 2, "column": 2, "name": "Tilt"}]}'
    api /machines/1/diagnosis

That proposes holding the sling, the spinner and the outhole. Say the tilt registers too:

    api /machines/1/tests --json '{
      "held":       [{"row": 1, "column": 1}, {"row": 1, "column": 2}, {"row": 2, "column": 1}],
      "registered": [{"row": 1, "column": 1}, {"row": 1, "column": 2}, {"row": 2, "column": 1}, {"row": 2, "column": 2}]}'
    api /machines/1/diagnosis

```json
{"verdict": "found", "tests": 1,
 "suspects": [{"kind": "shorted", "row": 1, "column": 1, "name": "Left sling"}],
 "next_test": null,
 "phantoms": [{"at": {"row": 2, "column": 2}, "through": [
   {"row": 1, "column": 2, "name": "Spinner"},
   {"row": 1, "column": 1, "name": "Left sling"},
   {"row": 2, "column": 1, "name": "Outhole"}]}]}
```

You can also send a proposal's `hold` back as it is. The names in it are ignored.

To give an apprentice a token:

    api /accounts --json '{"name": "Ann", "role": "apprentice"}'
    api /accounts/2/token -X POST

## Menus that hide empty crossings

A phantom can fall on a crossing where no switch is fitted, and some test menus never show those. Record such a machine with `"hides_unfitted": true`, or its short may be missed. Current flows in the same way, but only fitted switches are reported, and the suspects, the proposals, their `outcomes` and the `phantoms` all go by that. A test that registers an empty crossing there gets 400. If the setting is left out, it's false.

## Routes

| Route | Who | What it does |
|-|-|-|
| `POST /accounts` | `ADMIN_TOKEN` | Adds an `apprentice` or a `restorer` |
| `POST /accounts/:id/token` | `ADMIN_TOKEN` | Issues a token, and ends the account's last one |
| `GET /accounts` | any account | Lists the accounts |
| `POST /machines` | restorer | Records a grid of up to 16 by 16, and the switches that are fitted in it |
| `GET /machines`, `GET /machines/:id` | any account | Lists the machines, or shows one with its switches |
| `DELETE /machines/:id` | restorer | Deletes a machine and its tests |
| `POST /machines/:id/tests` | any account | Logs a test, up to 1,000 for a machine |
| `GET /machines/:id/tests` | any account | Lists its tests, oldest first |
| `DELETE /machines/:id/tests/:test_id` | its author, or a restorer | Withdraws a test |
| `GET /machines/:id/diagnosis` | any account | Shows the verdict, the suspects and the next test |
| `GET /healthz` | anyone | Says that the server is up |

A list has up to 100 `items`, and its `next` goes in `?after=` for more. Send an `Idempotency-Key` header to make a write safe to retry for a day.

A suspect's `kind` is `healthy`, `shorted` or `reversed`.

| Verdict | Meaning |
|-|-|
| `keep_testing` | `next_test` has the switches to `hold`, and the `outcomes` that the suspects predict |
| `found` | One fault is left. `phantoms` has the path of the stray current to each phantom that was logged |
| `no_fault_shows` | The grid acts as a healthy one. A short is still listed only if no hold could make it show a phantom on this machine. It's alone in its row or its column, or the menu hides every crossing where its phantoms would fall |
| `nothing_fits` | A test was logged wrongly, or the trouble isn't one shorted or reversed diode |

A proposal holds up to three switches. With more hands or some tape, ask for `?max_held=`, up to 16. Clearing a healthy 8 by 8 grid takes 64 tests of three switches, 15 of six, or 5 of sixteen.

## How sure it is

### Proved

Of a diagnosis, for every grid, either kind of menu and every list of tests:
- A switch is predicted to register exactly when a path of any length carries current from its column to its row, and a healthy grid registers just what's held (src/circuit.stet). All of those are reported, except the empty crossings of a machine that hides them (src/menus.stet).
- A single shorted or reversed diode is never ruled out by tests that are logged as the menu showed them (src/proofs/report.stet).
- The suspects are exactly those that reproduce the switches reported in every test. Each is listed once, with its kind and its switch's recorded name. Logging a test twice, or in another order, leaves the same suspects (src/report.stet, src/suspects.stet).
- A proposed test would look different in the menu for at least two remaining suspects, and holds only fitted switches, no more than `max_held`. Its `outcomes` are what the suspects predict, each once and with how many predict it. If none is proposed, no hold of any size would look different for two of them (src/report.stet, src/proofs/report.stet).
- The verdict is `keep_testing` exactly when there's a proposal, `found` exactly when a fault is the one suspect left, and `nothing_fits` exactly when none is left. Otherwise it's `no_fault_shows`. Then every test registered just what was held, and any fault still listed is a short that no hold could make show a phantom on this machine (src/diagnosis.stet, src/planner.stet).
- Once a fault is found, `phantoms` has each phantom that was logged, once, and nothing else. Its three switches, in order, carried the current in every test that showed it (src/report.stet).

These proofs start from the machine and the tests as they were loaded, and end at the record that's written as JSON. The route is proved to reply with that record, made from all that it loaded for the machine that was named, and for the `max_held` that was asked for (src/report.stet). They cover the calls that return, so that a diagnosis comes back at all, and in time, is only tested.

Of the routes:
- A grid is valid exactly when it has a switch, and all of its switches are inside it at different positions. A test is valid exactly when it holds only fitted switches and registers nothing outside the grid or on a crossing that the machine hides. Neither is stored unless it's valid, and a test is judged against the machine that it's logged under (src/machines.stet, src/logbook.stet).
- Every route but `/healthz` asks for a token. Every route that writes is for restorers, except logging a test and withdrawing one, and only six listed functions of this program write to the database (src/main.stet).
- The routes that add an account and issue a token admit a restorer exactly when signing in marked them as having sent `ADMIN_TOKEN`. Looking up a stored token never gives that mark, even for the admin's account. Outside src/access.stet, the compiler refuses a write to the accounts for any other caller. Comparing a token with `ADMIN_TOKEN` is only tested (src/access.stet).
- Logging sends at most one statement that writes, from a function that's given just the switches that were sent. Withdrawing only deletes the one test that was looked up, and only if the caller is its author or a restorer (src/logbook.stet).

These proofs know which calls are made, but not what a SQL statement does, or that a token was matched to the right account and role.

### Checked at run time

The database refuses any commit, from this program or another, that would leave:
- a test that holds a switch that isn't fitted, or registers one outside its grid or on a crossing that its machine hides
- a switch outside its grid
- more than 1,000 tests on a machine

It also refuses any update of a test, including its author or its machine. Another program could still delete a test, and add a different one with its id.

Each diagnosis checks again that its tests hold only fitted switches, since its proof relies on that.

### Only tested

- Reading requests, the replies to invalid ones, storing and loading machines and tests, and writing JSON. Faults are found through the server in every row and column, with up to 225 phantoms.
- Signing in with `ADMIN_TOKEN`, with a token that was issued for the admin's account, as a restorer who was added and as an apprentice, and that each can do what the table of routes says.
- That a replaced token stops working at once, even in a request that had begun, on every route and in races. The compiler refuses a handler that takes one of the library's signed-in callers, which would skip that check.
- That a test counts once through retries, crashes and races, if it's sent with an `Idempotency-Key`.
- That a proposal's `hold`, or a machine's `switches`, can be logged unchanged.
- That a machine from before `hides_unfitted` keeps its tests and its diagnosis.
- Following `next` through each list.
- How few tests a search takes.

The tests also compare the predictions with a plain simulation of the wires (src/bench.tests), and test/largest.py runs the built server at its limits.
