# Phantom Pinball Switches

An HTTP service on Postgres that finds the failed diode behind a pinball machine's phantom hits. A restorer records a machine's grid of switches, and apprentices log which they held and which registered. The service keeps the single faults that fit, and proposes the next switches to hold or to open.

## Running it

    export ADMIN_TOKEN=$(openssl rand -hex 16)   # a restorer's token, and the only one that manages accounts
    stet run                                     # builds it, and serves it on a development database

Postgres 14 or later has to be installed. To deploy, build with `stet release`, and set `DATABASE_URL`, `ADMIN_TOKEN` and `HOSTS`, the names that it answers to. It listens on `HOST` and `PORT`, by default 127.0.0.1:8080.

## A first diagnosis

    api() { route=$1; shift; curl -s "127.0.0.1:8080$route" -H "Authorization: Bearer $ADMIN_TOKEN" "$@"; echo; }

    api /machines --json '{"name": "Comet", "rows": 2, "columns": 2, "switches": [
      {"row": 1, "column": 1, "name": "Left sling"}, {"row": 1, "column": 2, "name": "Spinner"},
      {"row": 2, "column": 1, "name": "Outhole"},    {"row": 2, "column": 2, "name": "Tilt"}]}'
    api /machines/1/diagnosis

That proposes holding the sling, the spinner and the outhole. Say the tilt registers too:

    api /machines/1/tests --json '{
      "held":       [{"row": 1, "column": 1}, {"row": 1, "column": 2}, {"row": 2, "column": 1}],
      "registered": [{"row": 1, "column": 1}, {"row": 1, "column": 2}, {"row": 2, "column": 1}, {"row": 2, "column": 2}]}'
    api /machines/1/diagnosis

```json
{"verdict": "found", "tests": 1,
 "suspects": [{"kind": "shorted", "row": 1, "column": 1, "name": "Left sling"}],
 "next_test": null,
 "phantoms": [{"at": {"row": 2, "column": 2}, "through": [
   {"row": 1, "column": 2, "name": "Spinner"},
   {"row": 1, "column": 1, "name": "Left sling"},
   {"row": 2, "column": 1, "name": "Outhole"}]}]}
```

You can also send a proposal's `hold` back as it is. The names in it are ignored.

To give an apprentice a token:

    api /accounts --json '{"name": "Ann", "role": "apprentice"}'
    api /accounts/2/token -X POST

## After a repair

Once the sling's diode is replaced, say so before you test again:

    api /machines/1/repair --json '{"row": 1, "column": 1}'

```json
{"withdrawn": [1]}
```

That withdraws each test in which the sling was closed, whether held or resting, and lists their ids, oldest first. The other tests stay, and the new diode is a suspect until a test clears it. To check the work, hold the same three switches. This time the tilt doesn't register:

    api /machines/1/tests --json '{
      "held":       [{"row": 1, "column": 1}, {"row": 1, "column": 2}, {"row": 2, "column": 1}],
      "registered": [{"row": 1, "column": 1}, {"row": 1, "column": 2}, {"row": 2, "column": 1}]}'
    api /machines/1/diagnosis

The sling is no longer a suspect, and the verdict is `keep_testing`. Follow the proposals to clear the other diodes, and it ends as `no_fault_shows`.

Any fitted switch can be repaired, whatever the verdict, and a position with no switch gets 400. Any account can send a repair, but an apprentice can't take away someone else's test. If theirs would, it gets 403 and changes nothing, and a restorer has to send it. No history of repairs is kept.

## Menus that hide empty crossings

A phantom can fall on a crossing where no switch is fitted, and some test menus never show those. Record such a machine with `"hides_unfitted": true`, or its short may be missed. Current flows in the same way, but only fitted switches are reported, and the suspects, the proposals, their `outcomes` and the `phantoms` all go by that. A test that registers an empty crossing there gets 400. If the setting is left out, it's false.

## Switches that rest closed

Some switches are closed with nobody touching them, such as one that a ball sits on. A restorer says which, and again whenever that changes. Record the Comet again, as machine 2, and put a ball in its outhole:

    api /machines/2/rest -X PUT --json '{"closed": [{"row": 2, "column": 1}], "always_closed": null}'

`closed` lists those that someone can open, and `always_closed` is the one that nobody can, if there is one. The reply has both with their names, and the machine is shown with the same as `rest`. A position with no switch, or one that's in both fields, gets 400. Naming an `always_closed` gets 409 if any logged test had it open.

A test then needn't list them in `held`, but `registered` is still all that the menu showed:

    api /machines/2/tests --json '{
      "held":       [{"row": 1, "column": 1}, {"row": 1, "column": 2}],
      "registered": [{"row": 1, "column": 1}, {"row": 1, "column": 2}, {"row": 2, "column": 1}]}'

It's stored and shown with every switch that was closed as its `held`, so changing the rest later changes no test and no suspect.

A resting switch can cover a phantom. Once no hold would tell two suspects apart, a proposal asks you to `open` one or two, which `max_held` doesn't count. Here that happens after two more tests with no phantom, which hold the tilt with the spinner and then with the sling:

```json
{"hold": [{"row": 1, "column": 2, "name": "Spinner"},
          {"row": 1, "column": 1, "name": "Left sling"},
          {"row": 2, "column": 2, "name": "Tilt"}],
 "open": [{"row": 2, "column": 1, "name": "Outhole"}],
 "outcomes": [
   {"registered": [{"row": 1, "column": 1}, {"row": 1, "column": 2}, {"row": 2, "column": 2}], "suspects_left": 1},
   {"registered": [{"row": 1, "column": 1}, {"row": 1, "column": 2}, {"row": 2, "column": 1}, {"row": 2, "column": 2}], "suspects_left": 1}]}
```

Lift the ball out, hold those three, and send `hold` and `open` back as the test's `held` and `opened`. If the outhole still registers, the spinner's diode is shorted. `opened` may only have switches from the rest's `closed`, and none that's in `held`.

## Routes

| Route | Who | What it does |
|-|-|-|
| `POST /accounts` | `ADMIN_TOKEN` | Adds an `apprentice` or a `restorer` |
| `POST /accounts/:id/token` | `ADMIN_TOKEN` | Issues a token, and ends the account's last one |
| `GET /accounts` | any account | Lists the accounts |
| `POST /machines` | restorer | Records a grid of up to 16 by 16, and the switches that are fitted in it |
| `GET /machines`, `GET /machines/:id` | any account | Lists the machines, or shows one with its switches and its rest |
| `PUT /machines/:id/rest` | restorer | Replaces the list of its switches that rest closed |
| `DELETE /machines/:id` | restorer | Deletes a machine and its tests |
| `POST /machines/:id/tests` | any account | Logs a test, up to 1,000 for a machine |
| `GET /machines/:id/tests` | any account | Lists its tests, oldest first |
| `DELETE /machines/:id/tests/:test_id` | its author, or a restorer | Withdraws a test |
| `POST /machines/:id/repair` | any account, but only a restorer if it would withdraw someone else's test | Withdraws the tests in which a switch was closed, once its diode is replaced |
| `GET /machines/:id/diagnosis` | any account | Shows the verdict, the suspects and the next test |
| `GET /healthz` | anyone | Says that the server is up |

A list has up to 100 `items`, and its `next` goes in `?after=` for more. Send an `Idempotency-Key` header to make a write safe to retry for a day.

A suspect's `kind` is `healthy`, `shorted` or `reversed`.

| Verdict | Meaning |
|-|-|
| `keep_testing` | `next_test` has the switches to `hold` and to `open`, and the `outcomes` that the suspects predict |
| `found` | One fault is left. `phantoms` has the path of the stray current to each phantom that was logged |
| `no_fault_shows` | The grid acts as a healthy one. A short is still listed only if no test could make it show a phantom on this machine. It's alone in its row or its column, or its phantoms would all fall on the always-closed switch or on crossings that the menu hides |
| `nothing_fits` | A test was logged wrongly, or the trouble isn't one shorted or reversed diode |

A proposal holds up to three switches. With more hands or some tape, ask for `?max_held=`, up to 16. Clearing a healthy 8 by 8 grid takes 64 tests of three switches, 15 of six, or 5 of sixteen.

## How sure it is

### Proved

Of a diagnosis, for every grid, either kind of menu, every rest and every list of tests:
- A switch is predicted to register exactly when a path of any length carries current from its column to its row, and a healthy grid registers just what's closed (src/circuit.stet). All of those are reported, except the empty crossings of a machine that hides them (src/menus.stet).
- A single shorted or reversed diode is never ruled out by tests that are logged as the menu showed them (src/proofs/report.stet).
- The suspects are exactly those that reproduce the switches reported in every test. Each is listed once, with its kind and its switch's recorded name. Logging a test twice, or in another order, leaves the same suspects (src/report.stet, src/suspects.stet).
- If the only diode that was bad, if any, is the one that was replaced, truly logged tests in which its switch was open never rule out what the machine has become: healthy, or with that diode shorted or reversed (src/proofs/report.stet).
- Given the same tests, a machine has the same suspects whatever its rest is (src/proofs/report.stet).
- A proposed test, done on the machine at rest, would look different in the menu for at least two remaining suspects. It holds only fitted switches that are open at rest, no more than `max_held`. It opens at most two, which rest closed and aren't the always-closed one. Its `outcomes` are what the suspects predict with the other resting switches closed, each once and with how many predict it (src/report.stet, src/proofs/report.stet).
- If it opens a switch, no hold of any size would look different for two of them with nothing opened. If none is proposed, no test would, whatever it held and whichever of the rest's `closed` it opened (src/proofs/report.stet).
- The verdict is `keep_testing` exactly when there's a proposal, `found` exactly when a fault is the one suspect left, and `nothing_fits` exactly when none is left. Otherwise it's `no_fault_shows`. Then every test registered just what was closed, and any fault still listed is a short that no test could make show a phantom on this machine (src/diagnosis.stet, src/planner.stet).
- Once a fault is found, `phantoms` has each phantom that was logged, once, and nothing else. Its three switches, in order, carried the current in every test that showed it (src/report.stet).

These proofs start from the machine and the tests as they were loaded, and end at the record that's written as JSON. The route is proved to reply with that record, made from all that it loaded for the machine that was named, and for the `max_held` that was asked for (src/report.stet). They cover the calls that return, so that a diagnosis comes back at all, and in time, is only tested.

Of the routes:
- A grid is valid exactly when it has a switch, and all of its switches are inside it at different positions. A test is valid exactly when it holds only fitted switches, opens only switches from the rest's `closed` that it doesn't hold, and registers nothing outside the grid or on a crossing that the machine hides. Neither is stored unless it's valid, and a test is judged against the machine that it's logged under (src/machines.stet, src/logbook.stet).
- A rest is valid exactly when it names only fitted switches, and none in both fields. It's stored only if it's valid, and if its always-closed switch was closed in each test that was loaded for its machine (src/resting.stet).
- Every route but `/healthz` asks for a token. Every route that writes is for restorers, except logging a test, withdrawing one and sending a repair, and only eight listed functions of this program write to the database (src/main.stet).
- The routes that add an account and issue a token admit a restorer exactly when signing in marked them as having sent `ADMIN_TOKEN`. Looking up a stored token never gives that mark, even for the admin's account. Outside src/access.stet, the compiler refuses a write to the accounts for any other caller. Comparing a token with `ADMIN_TOKEN` is only tested (src/access.stet).
- Logging sends at most one statement that writes, from a function that's given just the switches that were sent, with the loaded machine's resting ones added to `held` unless they were opened. Withdrawing only deletes the one test that was looked up, and only if the caller is its author or a restorer (src/logbook.stet).
- A repair picks exactly the tests in which its switch was closed, from those that were loaded for its machine. Picking is refused exactly when the caller is an apprentice and one of those is someone else's. Its only write is one call that's given their ids, which are the ones in its reply, and only if the machine has that switch (src/logbook.stet).

These proofs know which calls are made, but not what a SQL statement does, or that a token was matched to the right account and role.

### Checked at run time

The database refuses any commit, from this program or another, that would leave:
- a test that holds a switch that isn't fitted, or registers one outside its grid or on a crossing that its machine hides
- a test in which its machine's always-closed switch was open
- a switch outside its grid
- a resting switch that isn't fitted, or a machine with two that are always closed
- more than 1,000 tests on a machine

It also refuses any update of a test, including its author or its machine. Another program could still delete a test, and add a different one with its id.

Each diagnosis checks again that its rest and its tests have only fitted switches closed, and that the always-closed one was closed in every test, since its proof relies on that.

### Only tested

- Reading requests, the replies to invalid ones, storing and loading machines, rests and tests, and writing JSON. Faults are found through the server in every row and column, with up to 225 phantoms.
- Signing in with `ADMIN_TOKEN`, with a token that was issued for the admin's account, as a restorer who was added and as an apprentice, and that each can do what the table of routes says.
- That a replaced token stops working at once, even in a request that had begun, on every route and in races. The compiler refuses a handler that takes one of the library's signed-in callers, which would skip that check.
- That a test counts once through retries, crashes and races, if it's sent with an `Idempotency-Key`.
- That setting a rest leaves the logged tests as they were, and that it takes effect whole, even if it races a test or another rest.
- That a repair deletes just the tests that it picked, lists them oldest first, and leaves the machine as it was. That it happens whole or not at all through crashes and races, and once if it's sent with an `Idempotency-Key`.
- That a proposal's `hold` and `open`, or a machine's `switches`, can be logged unchanged.
- That a proposal opens two switches only if one wouldn't do.
- That a machine from before `hides_unfitted`, or from before rests, keeps its tests and its diagnosis.
- Following `next` through each list.
- How few tests a search takes.

The tests also compare the predictions with a plain simulation of the wires (src/bench.tests), and test/largest.py runs the built server at its limits.
