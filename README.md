# Phantom Pinball Switches

This is an HTTP service, with its data in Postgres, that finds the failed diode behind a pinball machine's phantom hits. A *phantom* is a switch that the machine reports although it isn't closed.

A machine's switches are wired in a grid. It sends current down one column at a time, and registers a switch for each row that the current reaches. Each switch has a diode, which lets current pass only from its column to its row. If a diode is shorted or put in backward, current can also go back through it and into another column. So when its switch is closed, along with one in the same row and one in the same column, the current takes a detour through all three, and the fourth corner of that rectangle registers too.

A restorer records each machine's grid. Apprentices then *test* it: they hold some switches closed, and log which ones the machine's test menu showed. The service keeps the *suspects* that fit every test, and proposes the next test until no more would help. A suspect is one shorted or reversed diode, or a healthy grid, so the last untested diode isn't blamed with no evidence.

## Running it

You need Stet, Postgres 14 or later, OpenSSL, and curl 7.82 or later. Run all of this page's commands in order, in one shell, from the project's folder. These start the server in the background, wait for it, and define a short way to call it:

    export ADMIN_TOKEN=$(openssl rand -hex 16)
    stet run > server.log 2>&1 < /dev/null &
    server=$!
    until curl -sf 127.0.0.1:8080/healthz || ! kill -0 $server; do sleep 1; done

    api() { route=$1; shift; curl -s "127.0.0.1:8080$route" -H "Authorization: Bearer $ADMIN_TOKEN" "$@"; echo; }

`ADMIN_TOKEN` is a restorer's token, and the only one that manages accounts. The ids below are those of a new development database, which the first `stet run` makes. When you're done, stop the server with `kill $server`. To start over, delete the database's folder, which server.log names.

## Before a search

The service can't tell a contact that's stuck closed from a phantom, so one can get a good diode blamed. Look at the machine's test menu with nothing held. Whatever shows has to be freed or put in the machine's [rest](#switches-that-rest-closed) before a search, as `always_closed` if nobody can open it. If four or more show, one may be a phantom of the others, so free what you can and look again.

## A first diagnosis

Record a machine with four switches, and ask what to do first:

    comet='{"name": "Comet", "rows": 2, "columns": 2, "switches": [
      {"row": 1, "column": 1, "name": "Left sling"}, {"row": 1, "column": 2, "name": "Spinner"},
      {"row": 2, "column": 1, "name": "Outhole"},    {"row": 2, "column": 2, "name": "Tilt"}]}'
    api /machines --json "$comet"
    api /machines/1/diagnosis

Its `next_test` says to hold the sling, the spinner and the outhole. Say that the tilt registers too. Log that, and ask again:

    api /machines/1/tests --json '{
      "held":       [{"row": 1, "column": 1}, {"row": 1, "column": 2}, {"row": 2, "column": 1}],
      "registered": [{"row": 1, "column": 1}, {"row": 1, "column": 2}, {"row": 2, "column": 1}, {"row": 2, "column": 2}]}'
    api /machines/1/diagnosis

```json
{"verdict": "found", "tests": 1,
 "suspects": [{"kind": "shorted", "row": 1, "column": 1, "name": "Left sling"}],
 "next_test": null,
 "phantoms": [{"at": {"row": 2, "column": 2}, "through": [
   {"row": 1, "column": 2, "name": "Spinner"},
   {"row": 1, "column": 1, "name": "Left sling"},
   {"row": 2, "column": 1, "name": "Outhole"}]}]}
```

The sling's diode is shorted, and `through` is the path that the current took to the tilt. A larger machine takes more rounds, so go on while the verdict is `keep_testing`. You can send a proposal's `hold` back as a test's `held`, and the names in it are ignored.

A suspect's `kind` is `healthy`, `shorted` or `reversed`, and there are four verdicts:

| Verdict | Meaning |
|-|-|
| `keep_testing` | More than one suspect is left. `next_test` has the switches to `hold` and to `open`, and the `outcomes` that the suspects predict. |
| `found` | One fault is left. `phantoms` has the path of the stray current to each phantom that was logged. |
| `no_fault_shows` | The grid acts as a healthy one. A short is still listed only if no test could make it show a phantom on this machine. It's alone in its row or its column, or its phantoms would all fall on the always-closed switch or on crossings that the menu hides. |
| `nothing_fits` | A test was logged wrongly, or the trouble isn't one shorted or reversed diode. |

A proposal holds up to three switches. With more hands or some tape, ask for `?max_held=`, up to 16. Clearing a healthy 8 by 8 grid takes 64 tests of three switches, 15 of six, or 5 of sixteen.

### When a verdict can mislead

**Two shorts can get a good diode blamed.** The more switches are closed at once, the likelier it is that two shorts look just like one short at a good diode. The verdict is then `found` at that diode, and again after each repair. So before you solder, hold just the three switches in a phantom's `through`, and log that. If other switches rest closed, open those that you can. If the verdict turns to `nothing_fits`, withdraw the tests and search again with three switches at a time.

**A short that fails to show once can be passed.** If the fault comes and goes, or someone misses its phantom, that one test clears its diode, and the search can end as `no_fault_shows`. So if phantoms have been seen in play, do the tests again. If one now has a phantom, the verdict is `nothing_fits` until you withdraw the test that missed it.

## After a repair

Once the sling's diode is replaced, say so before you test again:

    api /machines/1/repair --json '{"row": 1, "column": 1}'

```json
{"withdrawn": [1]}
```

That withdraws each test in which the sling was closed, whether held or resting, and lists their ids, oldest first. The other tests stay, and the new diode is a suspect until a test clears it. To check the work, hold the same three switches. This time the tilt doesn't register:

    api /machines/1/tests --json '{
      "held":       [{"row": 1, "column": 1}, {"row": 1, "column": 2}, {"row": 2, "column": 1}],
      "registered": [{"row": 1, "column": 1}, {"row": 1, "column": 2}, {"row": 2, "column": 1}]}'
    api /machines/1/diagnosis

The sling is no longer a suspect, and the verdict is `keep_testing`. Follow the proposals to clear the other diodes, and it ends as `no_fault_shows`.

Any fitted switch can be repaired, whatever the verdict, and a position with no switch gets 400. Any account can send a repair, but an apprentice can't take away someone else's test. If theirs would, it gets 403 and changes nothing, and a restorer has to send it.

**A repair can't be undone,** and no history of repairs is kept. The tests are deleted, and the reply has only their ids. If you name the wrong switch, the tests that it withdrew have to be logged again.

## Menus that hide empty crossings

A phantom can fall on a crossing where no switch is fitted, and some test menus never show those. So a grid with any empty crossing has to be recorded with `hides_unfitted`, true or false, and gets 400 without it. A full grid may leave it out, which means false. A machine that's already recorded keeps its setting, even if it was left out then.

If the menu hides them, say true, or a short may be missed. Current flows in the same way, but only fitted switches are reported, and the suspects, the proposals, their `outcomes` and the `phantoms` all go by that. A test that registers an empty crossing there gets 400.

## Switches that rest closed

Some switches are closed with nobody touching them, such as one that a ball sits on. They're the machine's *rest*. A restorer says which they are, and again whenever that changes. Record the Comet again, as machine 2, and put a ball in its outhole:

    api /machines --json "$comet"
    api /machines/2/rest -X PUT --json '{"closed": [{"row": 2, "column": 1}]}'

`closed` lists those that someone can open, and `always_closed` is the one that nobody can, if there is one. The reply has both with their names, and the machine is shown with the same as `rest`. A position with no switch, or one that's in both fields, gets 400. Naming an `always_closed` gets 409 if any logged test had it open.

`closed` is always needed, and replaces the last list. Leaving out `always_closed` keeps the one that the machine has, if any, and null clears it. A `closed` that names the kept switch gets 400, as if it were in both fields.

A test then needn't list them in `held`, but `registered` is still all that the menu showed:

    api /machines/2/tests --json '{
      "held":       [{"row": 1, "column": 1}, {"row": 1, "column": 2}],
      "registered": [{"row": 1, "column": 1}, {"row": 1, "column": 2}, {"row": 2, "column": 1}]}'

It's stored and shown with every switch that was closed as its `held`, so changing the rest later changes no test and no suspect.

A resting switch can cover a phantom. Once no hold would tell two suspects apart, a proposal asks you to `open` one or two, which `max_held` doesn't count. Here that happens after two more tests with no phantom, which hold the tilt with the spinner and then with the sling:

    api /machines/2/tests --json '{
      "held":       [{"row": 1, "column": 2}, {"row": 2, "column": 2}],
      "registered": [{"row": 1, "column": 2}, {"row": 2, "column": 2}, {"row": 2, "column": 1}]}'
    api /machines/2/tests --json '{
      "held":       [{"row": 1, "column": 1}, {"row": 2, "column": 2}],
      "registered": [{"row": 1, "column": 1}, {"row": 2, "column": 2}, {"row": 2, "column": 1}]}'
    api /machines/2/diagnosis

Its `next_test` is now:

```json
{"hold": [{"row": 1, "column": 2, "name": "Spinner"},
          {"row": 1, "column": 1, "name": "Left sling"},
          {"row": 2, "column": 2, "name": "Tilt"}],
 "open": [{"row": 2, "column": 1, "name": "Outhole"}],
 "outcomes": [
   {"registered": [{"row": 1, "column": 1}, {"row": 1, "column": 2}, {"row": 2, "column": 2}], "suspects_left": 1},
   {"registered": [{"row": 1, "column": 1}, {"row": 1, "column": 2}, {"row": 2, "column": 1}, {"row": 2, "column": 2}], "suspects_left": 1}]}
```

Lift the ball out, hold those three, and send `hold` and `open` back as the test's `held` and `opened`. Say that the outhole still registers:

    api /machines/2/tests --json '{
      "held":       [{"row": 1, "column": 2}, {"row": 1, "column": 1}, {"row": 2, "column": 2}],
      "opened":     [{"row": 2, "column": 1}],
      "registered": [{"row": 1, "column": 1}, {"row": 1, "column": 2}, {"row": 2, "column": 1}, {"row": 2, "column": 2}]}'
    api /machines/2/diagnosis

The verdict is `found`, with a short at the spinner. `opened` may only have switches from the rest's `closed`, and none that's in `held`.

## Routes

| Route | Who | What it does |
|-|-|-|
| `POST /accounts` | `ADMIN_TOKEN` | Adds an `apprentice` or a `restorer` |
| `POST /accounts/:id/token` | `ADMIN_TOKEN` | Issues a token, and ends the account's last one |
| `GET /accounts` | any account | Lists the accounts |
| `POST /machines` | restorer | Records a grid of up to 16 by 16, and the switches that are fitted in it |
| `GET /machines`, `GET /machines/:id` | any account | Lists the machines, or shows one with its switches and its rest |
| `PUT /machines/:id/rest` | restorer | Replaces the list of its switches that rest closed |
| `DELETE /machines/:id` | restorer | Deletes a machine and its tests |
| `POST /machines/:id/tests` | any account | Logs a test, up to 1,000 for a machine |
| `GET /machines/:id/tests` | any account | Lists its tests, oldest first |
| `DELETE /machines/:id/tests/:test_id` | its author, or a restorer | Withdraws a test |
| `POST /machines/:id/repair` | any account, but only a restorer if it would withdraw someone else's test | Withdraws the tests in which a switch was closed, once its diode is replaced |
| `GET /machines/:id/diagnosis` | any account | Shows the verdict, the suspects and the next test |
| `GET /healthz` | anyone | Says that the server is up |

A list has up to 100 `items`, and its `next` goes in `?after=` for more. Send an `Idempotency-Key` header to make a write safe to retry for a day.

To give an apprentice a token, add an account and then issue one:

    api /accounts --json '{"name": "Ann", "role": "apprentice"}'
    api /accounts/2/token -X POST

## Deploying

Build with `stet release`, and set `DATABASE_URL`, `ADMIN_TOKEN` and `HOSTS`, the names that it answers to. It listens on `HOST` and `PORT`, by default 127.0.0.1:8080.

Once this build has started on a database, new or upgraded, any build from before [rests](#switches-that-rest-closed) refuses to start on it, since it would log tests without their resting switches. One that's already serving keeps going, so stop it before you upgrade.

**Restoring a backup brings back the tokens that were replaced since,** so someone who was locked out can get in again. After a restore, issue those accounts new tokens.

## How sure it is

A diagnosis assumes that at most one diode has failed, and that the machine and its tests were recorded truly. With two bad diodes, `found` can name a good one.

### Proved

These hold for every grid, menu, rest and list of tests. `stet prove --list-claims` prints the claims themselves.

- **Predictions.** A switch is predicted to register exactly when some path carries current from its column to its row, so a healthy grid has no phantom. The menu is predicted to show all that registers, except on crossings that it hides.
- **Suspects.** They're exactly those that reproduce every test of the machine that you named, and each is listed once, by name. They don't depend on its rest, or on the tests' order or repeats. So the real fault is never ruled out. After a repair, the tests that stay never rule out the new diode's true state, if the other diodes were good all along.
- **Proposals.** A proposed test would look different in the menu for at least two suspects, and its `outcomes` count what they predict. It holds up to `max_held` fitted switches that are open at rest. It opens up to two from the rest's `closed`, and only if no hold would help. Proposals stop only when no test could help.
- **Verdicts.** The verdict is `keep_testing` exactly when there's a proposal, `found` when a fault is the one suspect left, and `nothing_fits` when none is. Otherwise it's `no_fault_shows`, which means that no test had a phantom or missed a switch, and any fault that's listed is a short that can't show. With `found`, `phantoms` has just the logged ones, once each, with a path that carried the current in every test that showed it.
- **Machines and rests.** A machine is stored only with at least one switch, all at different positions in its grid, and with `hides_unfitted` if it has a gap. A rest is stored as it was sent, and keeps an `always_closed` that was left out. It has only fitted switches, none in both fields, and no always-closed one that a test had open. These checks refuse nothing else.
- **Tests and repairs.** A test is stored as it was sent, plus the resting switches that it didn't open. Its check passes exactly when it holds only fitted switches, opens only ones from `closed` that it doesn't hold, and registers only crossings that the menu shows. Logging or withdrawing makes at most one write. A repair needs a fitted switch, and lists and asks to delete just the tests in which that was closed.
- **Access.** Every route but `/healthz` asks for a token. Apprentices can write only by logging, withdrawing and repairing, and can't take away someone else's test. Only `ADMIN_TOKEN` manages accounts, and no issued token counts as that one. Only the eight functions that src/main.stet lists write to the database.

The proofs stop at the database and at the JSON. They take the machine, its tests and the caller as they were loaded, and don't know what a SQL statement does.

### Checked at run time

The database refuses a switch outside its grid, a resting switch that isn't fitted, a second always-closed switch and a machine's 1,001st test. It refuses a test that has an unfitted switch closed or the always-closed one open, or that registers a crossing that's hidden or outside the grid. It never lets a test be updated, though another program could delete one and reuse its id. Each diagnosis checks again that only fitted switches were closed, and the always-closed one always was, since its proof relies on that.

### Only tested

- Requests are read, the right rows are loaded, saved and deleted, and replies and their pages are written, in good time even at the limits. A proposal or a machine's `switches` can be logged unchanged.
- Tokens are recognized, and each role can do what the table of routes says. A replaced token stops working at once, even in a request that had begun, and the compiler refuses a handler that would skip that check.
- Under an `Idempotency-Key`, a test or a repair counts once through retries, crashes and races. A repair or a rest takes effect whole, a repair leaves the machine alone, and a rest leaves the tests alone. The always-closed switch is the last that was sent, even in a race.
- A proposal opens two switches only if one wouldn't do, and a search takes as few tests as this page says.
- Older databases keep their tests and diagnoses. A build from before rests, which the tests play by its migrations, won't start.
- The advice on two shorts, a stuck contact and a short that fails to show works, on one machine each.

The tests also compare the predictions with a plain simulation of the wires, in src/bench.tests.
