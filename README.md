# Phantom Pinball Switches

An HTTP service on Postgres that finds the failed diode behind a pinball machine's phantom hits. A restorer records a machine's grid of switches, and apprentices log which they held and which registered. The service keeps the single faults that fit, and proposes the next switches to hold.

## Running it

    export ADMIN_TOKEN=$(openssl rand -hex 16)   # the first restorer's token
    stet run                                     # builds it, and serves it on a development database

Postgres 14 or later has to be installed. To deploy, build with `stet release`, and set `DATABASE_URL`, `ADMIN_TOKEN` and `HOSTS`, the names that it answers to. It listens on `HOST` and `PORT`, by default 127.0.0.1:8080.

## A first diagnosis

    api() { route=$1; shift; curl -s "127.0.0.1:8080$route" -H "Authorization: Bearer $ADMIN_TOKEN" "$@"; echo; }

    api /machines --json '{"name": "Comet", "rows": 2, "columns": 2, "switches": [
      {"row": 1, "column": 1, "name": "Left sling"}, {"row": 1, "column": 2, "name": "Spinner"},
      {"row": 2, "column": 1, "name": "Outhole"},    {"row": 2, "column": 2, "name": "Tilt"}]}'
    api /machines/1/diagnosis

That proposes holding the sling, the spinner and the outhole. Say the tilt registers too:

    api /machines/1/tests --json '{
      "held":       [{"row": 1, "column": 1}, {"row": 1, "column": 2}, {"row": 2, "column": 1}],
      "registered": [{"row": 1, "column": 1}, {"row": 1, "column": 2}, {"row": 2, "column": 1}, {"row": 2, "column": 2}]}'
    api /machines/1/diagnosis

```json
{"verdict": "found", "tests": 1,
 "suspects": [{"kind": "shorted", "row": 1, "column": 1, "name": "Left sling"}],
 "next_test": null,
 "phantoms": [{"at": {"row": 2, "column": 2}, "through": [
   {"row": 1, "column": 2, "name": "Spinner"},
   {"row": 1, "column": 1, "name": "Left sling"},
   {"row": 2, "column": 1, "name": "Outhole"}]}]}
```

To give an apprentice a token:

    api /accounts --json '{"name": "Ann", "role": "apprentice"}'
    api /accounts/2/token -X POST

## Routes

| Route | Who | What it does |
|-|-|-|
| `POST /accounts` | restorer | Adds an `apprentice` or a `restorer` |
| `POST /accounts/:id/token` | restorer | Issues a token, and ends the account's last one |
| `GET /accounts` | any account | Lists the accounts |
| `POST /machines` | restorer | Records a grid of up to 16 by 16, and the switches that are fitted in it |
| `GET /machines`, `GET /machines/:id` | any account | Lists the machines, or shows one with its switches |
| `DELETE /machines/:id` | restorer | Deletes a machine and its tests |
| `POST /machines/:id/tests` | any account | Logs a test, up to 1,000 for a machine |
| `GET /machines/:id/tests` | any account | Lists its tests, oldest first |
| `DELETE /machines/:id/tests/:test_id` | its author, or a restorer | Withdraws a test |
| `GET /machines/:id/diagnosis` | any account | Shows the verdict, the suspects and the next test |
| `GET /healthz` | anyone | Says that the server is up |

A list has up to 100 `items`, and its `next` goes in `?after=` for more. Send an `Idempotency-Key` header to make a write safe to retry for a day.

A suspect's `kind` is `healthy`, `shorted` or `reversed`.

| Verdict | Meaning |
|-|-|
| `keep_testing` | `next_test` has the switches to `hold`, and the `outcomes` that the suspects predict |
| `found` | One fault is left. `phantoms` has the path of the stray current to each phantom that was logged |
| `no_fault_shows` | The grid acts as a healthy one. Any short still listed is alone in its row or its column, so it can't cause a phantom |
| `nothing_fits` | A test was logged wrongly, or the trouble isn't one shorted or reversed diode |

A proposal holds up to three switches. With more hands or some tape, ask for `?max_held=`, up to 16. Clearing a healthy 8 by 8 grid takes 64 tests of three switches, 15 of six, or 5 of sixteen.

## How sure it is

**Proved,** of the code that works out a diagnosis, for every grid and every list of tests:
- A switch is predicted to register exactly when a path of any length carries current from its column to its row, and a healthy grid registers just what's held (src/circuit.stet).
- Every remaining suspect reproduces exactly the switches reported in every test, and no single fault that does so is left out (src/suspects.stet).
- A proposed test has different outcomes for at least two remaining suspects, and holds only fitted switches, no more than `max_held`. If none is proposed, no hold of any size could tell two of them apart (src/planner.stet).
- The verdict is `keep_testing` exactly when there's a proposal, and `found` only when a fault is the one suspect left (src/diagnosis.stet).

**Only tested:** reading requests, storing and loading machines and tests, and writing a diagnosis as JSON, with its `outcomes` and `phantoms`; the other two verdicts; how few tests a search takes; who may do what; and that a test counts once through retries, crashes and races. The tests also compare the predictions with a plain simulation of the wires (src/bench.tests), and test/largest.py runs the built server at its limits.

**Checked at run time:** each request's positions against the grid, and the limit of 1,000 tests, by the database.
