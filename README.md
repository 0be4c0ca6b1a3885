# Eight Slots per Appliance

A connected oven may have room for only eight access entries, and a household may want to let in more people than that. This HTTP service packs the household's permissions into the appliance's table, and orders the edits so that an update is safe wherever it's cut off.

An owner makes a *grant*, which lets one phone use some functions for some time. The service groups grants into *entries*, each of which takes one slot and gives all of its phones all of its functions. The appliance calls the service, takes one edit at a time, and confirms it. If a grant doesn't fit, it waits, and the owner is told what would make room.

Start with [the example](#try-it) and [what's proved](#whats-proved-and-whats-only-tested). The [routes](#routes) and the [limits](#limits) come afterwards, for reference.

## Try it
Build the server and start it. It listens on 127.0.0.1:8080, and keeps its data in the folder data/.

    stet build
    tmp/main

Run the rest in another shell, with curl and python3. What a command prints is shown under it, after `#>`. To run the example again, stop the server and delete data/ first.

Ann signs up, and registers an oven that has two slots. Her own phone takes one of them.

```sh
call() { curl -s "127.0.0.1:8080$2" -H "Authorization: Bearer $1" -H 'Content-Type: application/json' ${3:+-d "$3"}; echo; }
field() { python3 -c "import json, sys; v = json.load(sys.stdin)['$1']; print(v if type(v) is str else json.dumps(v))"; }
statuses() { python3 -c "import json, sys; print(', '.join(g['holder'] + ' ' + g['status'] for g in json.load(sys.stdin)['grants']))"; }

ann=$(curl -s 127.0.0.1:8080/join -d 'name=ann&password=a+long+password' | field token)
registered=$(call $ann /appliances '{"name": "Oven", "holder": "Ann", "phone": "ann-phone", "functions": ["bake", "light", "service"], "slots": 2}')
oven=/appliances/$(echo "$registered" | field id)
key=$(echo "$registered" | field key)
```

She lets Bo bake. The oven calls with its key, gets an edit, and confirms it by calling again.

```sh
bo=$(call $ann $oven/grants '{"holder": "Bo", "role": "guest", "phone": "bo-phone", "functions": ["bake"], "until": null}' | field id)
call $key /sync '{"applied": 0}'
#> {"edit":{"number":1,"slot":1,"entry":{"phones":["bo-phone"],"functions":["bake"]}},"next_expiry":null}
call $key /sync '{"applied": 1}'
#> {"edit":null,"next_expiry":null}
call $ann $oven | statuses
#> Ann active, Bo active
```

The table is now full, so Cy, the technician, has to wait. Ann is told that withdrawing Bo's grant would let Cy in.

```sh
call $ann $oven/grants '{"holder": "Cy", "role": "technician", "phone": "cy-phone", "functions": ["service"], "until": "2099-01-01T17:00:00Z"}' | field status
#> waiting
call $ann $oven/waiting | field ways
#> [{"withdraw": ["<Bo's grant's id>"], "lets_in": ["<Cy's grant's id>"], "sends_back": []}]
```

She withdraws it. It's only shown as removed once the oven has confirmed the edit.

```sh
call $ann $oven/withdrawals "{\"grants\": [\"$bo\"]}" | statuses
#> Ann active, Cy installing, Bo removing
call $key /sync '{"applied": 1}'
#> {"edit":{"number":2,"slot":1,"entry":{"phones":["cy-phone"],"functions":["service"]}},"next_expiry":"2099-01-01T17:00:00.000Z"}
call $key /sync '{"applied": 2}'
#> {"edit":null,"next_expiry":"2099-01-01T17:00:00.000Z"}
call $ann $oven | statuses
#> Ann active, Cy active, Bo removed
```

To deploy the server, set `HOST`, `PORT` and `DATA` as you need, `HOSTS` to the names that it answers to, and `STET_MEMORY` to 128MB or more.

## What's proved, and what's only tested
`stet prove --thorough` checks the proofs, and `stet test --thorough --scripts` runs the tests. The numbers in parentheses are those of the rules in NOTES.md.

The proofs assume that the appliance [behaves as it should](#the-appliances-call), that nobody else uses its key, and that the data is never restored from a backup. They trust the server library and its store, and go by the server's clock. They say what a request does if it runs to its end, so one can still panic, take too long, or run out of memory or disk.

### Proved
These hold of the appliance's real table, however messages are lost, late or repeated:
- Whatever it allows belongs to a grant that isn't yet `removed` or `superseded` (1), and it allows all of an `active` grant.
- Each edit fits a slot that exists (2), and allows only what's granted and in force when it's handed out (4).
- An owner's phone is always in control (3). That's the phone of someone who was an owner when the last applied edit was handed out, so they may have been removed since.
- When a grant becomes `removed`, the table allows none of it, and nor does any edit that could still arrive (5).
- When the appliance is told that there's no edit, it allows exactly what the plan does. Owners are shown that plan until the next start, end or change, however the clock is set back (13).

These hold of what the service records and shows:
- A grant stays until it's withdrawn or expires. While it's in force, it either has a place or is shown as `waiting` (6), and a booking always has a place (10).
- Whenever the record is brought up to a time, exactly the grants that are due have started or expired. Moving an end changes nothing else, and never brings back a grant that has ended (12).
- A new grant is saved with the phone, functions and times that were asked for. A view lists every grant of the record with its status there, and the appliance is only handed an edit that has been saved.
- A withdrawal is never refused for lack of room in the table, and none becomes complete while the appliance is out of step (5).
- Withdrawing what a way names lets in and sends back exactly the grants that it says, if nothing else has changed (8). A waiting grant has a way if withdrawing all the others in force, apart from the owners', would place it.
- Removing an owner leaves no grant to their phones, unless a remaining owner shares them (14). It withdraws no other grant.
- Only an owner adds or withdraws a grant, moves an end, replaces the key, deletes the appliance or invites another owner. An invitee adds only themselves, though that can unbook grants. A member who names someone else's appliance can't tell from the answer that it exists, unless they have its invitation's code (7).

The proofs about ways and about what a removal spares suppose that grants' ids differ. `stet prove --list-claims` lists every claim, including the finer ones that this leaves out.

### Checked on every call
- A search proposes each plan, and a check refuses it unless it's safe. It's proved that no plan skips the check, and that a plan which passes fits the table, has an owner in control, gives no phone a function that it wasn't granted, and serves every booking that's in force.
- A search proposes each way for a waiting grant, and it's only given if the plan that would follow places that grant.
- The store checks at each change that an edit is taken or confirmed by the appliance's current key (7), that whoever was shown a working key is still an owner (9), and that nobody owns more than 100 appliances.

### Only tested
- **Finding a fit** is only tested, and the search can miss one, so that a grant waits. Who waits is compared with trying every table, for four phones and up to four slots.
- **The count that accepts a booking** is only tested, and so are finding a plan for the bookings that it accepts (10) and getting a place back after one (11).
- **The quality of the advice** is only tested: that a way frees a slot or spares whom it can, and that a forecast comes true. Spot checks with 200 grants found that about 2 ways in 100 name more grants than they have to.
- **That an update finishes** and interrupts little is only tested. Random households run against a model appliance on a bad network, and other tests add crashes, power cuts, a bad disk and races.
- **Getting from a request to the proved code and back** is only tested. That covers reading and writing JSON, which error is given, using the current time, recording a registration or an owner's phone as it was sent, and saving and showing a moved end (12).
- **Taking access away when memory is full** is only tested (15), by scripts that fill the built server. It's proved that those requests ask the store to let them through, and that an addition only succeeds after a check for room. What that check sets aside is an estimate.
- **A few smaller jobs** are only tested: listing one's appliances, waiting before one is deleted, keeping a key when another owner leaves, keeping keys off the disk and out of the log, undoing a start when the clock is set far back, and opening an earlier release's data.

## Routes
An owner sends the token from `/join` or `/login` as a bearer token. An error is `{"error": code, "message": text}`, and someone else's appliance gets 404. A write can carry an `idempotency-key` header, so that a retry isn't done twice.

| Route | Body | What it does |
|-|-|-|
| `POST /join`, `/login` | `name`, `password` | Returns a `token`, which `POST /logout` ends |
| `POST /appliances` | `name`, `phone`, `functions`, and optionally `holder`, `slots` (8), `phones_per_entry` (4) and `functions_per_entry` (3) | Registers an appliance with your phone in control, and shows its `key`, once |
| `GET /appliances` | | Lists yours |
| `GET /appliances/:id` | | Shows its [`grants`](#a-grants-status), `plan`, `confirmed_table` and any `unconfirmed_edit`, and whether it `needs_key` or is [`out_of_step`](#an-appliance-thats-out-of-step) |
| `DELETE /appliances/:id` | | Forgets it, once it's in step and only its owners have access. Until then it gets 409 `access_remains`, unless you add `?abandon=true` |
| `POST /appliances/:id/grants` | `holder`, `role` (`family`, `guest` or `technician`), `phone`, `functions`, `until` (a time, or null for no end), and optionally `from` and `booked` (false) | [Adds a grant](#adding-a-grant) |
| `PATCH /appliances/:id/grants/:grant` | `until` | [Moves a grant's end](#moving-an-end), and returns the grant |
| `POST /appliances/:id/withdrawals` | `grants`, a list of ids | Withdraws all of them or none. An owner's phone can be withdrawn from control this way too, and keeps its other grants |
| `GET /appliances/:id/waiting` | | Lists the `waiting` grants, and [`ways` to make room](#making-room) |
| `POST /appliances/:id/invitation` | | Returns a `code` by which another member can become an owner |
| `POST /appliances/:id/owners` | `holder`, `phone`, and a `code` unless you're already an owner | Puts a phone of yours in control |
| `DELETE /appliances/:id/owners/:member` | | [Removes an owner](#removing-an-owner) |
| `POST /appliances/:id/key` | | Replaces the appliance's `key`, and shows the new one, once |
| `POST /sync` | `applied` | Takes [the appliance's call](#the-appliances-call) |
| `GET /healthz` | | Gives 200 while the server is running |

### A grant's status
| `status` | Means |
|-|-|
| `scheduled` | Its `from` hasn't come. It gives nothing, and has no place |
| `waiting` | No fit was found. It's tried again whenever a grant comes into force, or one that's in force ends |
| `installing` | It has a place, but the appliance may not have all of it yet |
| `active` | The appliance has confirmed all of it |
| `removing` | It was withdrawn or has expired, but the appliance may still allow some of it |
| `removed` | The appliance's confirmed table allows none of it, and nor does any edit that's on its way |
| `superseded` | It's removed, apart from functions that another grant gives that phone |

### Adding a grant
A grant starts at its `from`, or now if that's absent, null or past. `from` has to be before `until` and the year 10000, or it gets 400 `bad_from`. `until` has to be in the future, and before the year 10000 too. To change anything but the end, add a replacement and then withdraw the old grant.

A `booked` grant has a place for all of its time, and unbooked grants give way to it. It needs an `until`, or it gets 400 `needs_until`. It gets 409 `no_room` unless this count, with it, is at most `slots` at every moment of its time:
- The owners need their different phones divided by `phones_per_entry`, rounded up.
- Bookings with the same set of functions form a group, leaving out any that's `removing`. A group needs its different phones divided by `phones_per_entry`, times its functions divided by `functions_per_entry`, each rounded up.

A new owner's phone is never refused because of bookings. They're then counted again, oldest first, and each that no longer fits becomes an ordinary grant for good. Nothing else unbooks one.

### Moving an end
An end can be moved either way. Nothing else about the grant changes, nobody gains or loses a place, and the appliance needs no edit. A refused request changes nothing, and gets the first of these that applies:

| Refusal | For |
|-|-|
| 400 | A body without `until`, or with any other field |
| 404 | An unknown grant, or someone else's appliance |
| 409 `ended` | A grant that has expired or was withdrawn, even while it's `removing` |
| 409 `owner_grant` | An owner's phone |
| 400 `needs_until` | Null for a booking |
| 400 `past_until`, `far_until` | A time that, rounded down to the millisecond, isn't in the future, or is after the year 9999 |
| 400 `bad_from` | A time that isn't after the grant's `from` |
| 409 `no_room` | A later end for a booking, if the count would then be over `slots` at some moment |

### Making room
`/waiting` gives up to five ways to free a slot, smallest first. Each has the grants to `withdraw`, the waiting grants that doing so `lets_in`, the others that it `sends_back` to waiting, oldest first, and `ends_by` if they'll all expire anyway. A way may name a booking, but never an owner's grant or a scheduled one.

With `?grant=ID`, each way gets that grant a place. It may also withdraw other waiting grants that would take the room first.

With `?at=TIME`, the reply is a forecast of the grants that would be waiting then, if nothing changes but starts and ends. It has no ways, and a past time means now. Write a `+` in the time as `%2B`, and leave out `grant`, or it gets 400. A server that was down may differ from its forecast, since it takes all that it missed as a single change.

### Removing an owner
This withdraws the owner's phones from control, and every grant to those phones, whoever made it. A phone that a remaining owner also has in control keeps its grants. So does one whose control had already ended, so repeating the request withdraws nothing more. **Grants that they made to other phones stay, so look through those.** To end someone's control and still let them cook, send just their control to `/withdrawals`.

Whoever holds the appliance's key could confirm edits in its place. So when the member who was shown the key stops being an owner, the key ends for good, and `needs_key` is true until an owner replaces it. **The appliance gets no edits until it's given the new key,** so it keeps allowing what it did, including the removed owner's phone. Its edit numbers then carry on.

### The appliance's call
1. When it's paired, the appliance takes the registration's `key` and `confirmed_table`, which counts as edit 0.
2. It sends `POST /sync` with the key as a bearer token and `{"applied": N}`, where N is the last edit that it applied.
3. If the reply's `edit` has a number above N, it replaces that slot with the entry, or clears it if the entry is null. It saves the slot and the number in one step, and calls again. Numbers can skip, and it ignores an edit whose number isn't above N.
4. Once `edit` is null, it calls again from time to time, and at `next_expiry`, which is the next start or end of a grant.

### An appliance that's out of step
A report of an edit that's older than the confirmed one, or was never handed out, gets 409 `out_of_step`. Owners are shown `out_of_step` until a report is accepted. Meanwhile the service can't say what the appliance allows, so no grant becomes `removed` or `superseded`.

After a report that was merely late, the next call clears that. An appliance that was reset, or is ahead of a restored backup, has to be abandoned and registered again. A late report that happens to match the record clears the warning even then, until the next refusal.

## Limits
| What | Limit |
|-|-|
| A `holder`, and an appliance's `name` | 1 to 100 bytes |
| A phone's id, and a function's name | 1 to 64, and 1 to 32, letters, digits and `-_.:`. Case matters |
| An appliance's table | 32 slots, and 8 phones and 8 functions in an entry. These are fixed when it's registered |
| An appliance's functions | 63 besides `manage`, which are fixed too |
| An appliance's grants | 200, and 50 owners' phones, counting those that are `scheduled` or `removing` |
| Finished grants | The latest 250 are shown, and an older one is unknown |
| A forecast | 50 different moments with a start or an end, or it gets 400 `too_far` |
| A member | 100 appliances, and 8 requests at once. An account can't be deleted |

On the largest appliance, advice takes about a second, and the longest forecast about three.

### What the service can't prevent
- **An appliance only changes when it calls.** One that's offline starts a grant late, even a booked one, and keeps allowing a grant that was withdrawn, has expired or was given an earlier end.
- **A restore from a backup brings back the owners who were removed since.** And until the appliance next calls, a withdrawal can be shown as complete when it isn't.
- **When the disk is full, nothing can be saved,** even a withdrawal. `/healthz` still gives 200.
- **The service takes an owner's word** that a phone is paired.

### When memory is full
The data is kept in memory, and anyone may join. One member's appliances can take about 200 MB, with up to 600 MB more set aside, so a stranger can fill a small server with those, or with idempotency keys. With `STET_MEMORY` at 128MB or more, an appliance of any size can then still lose access, even after a restart. Withdrawals, sooner ends, removing an owner, replacing the key, `/sync`, starts, expiries and viewing all work as usual.

To keep room for those, a new member, appliance, grant, owner's phone or invitation gets 507 `memory` and changes nothing, so a sole owner can't replace a lost phone. That begins once these would pass 65% of the limit:
- The memory that's in use.
- What each appliance could still grow by, which is a few KB for most, and up to 6 MB for the largest.
- Room to work on the largest appliance, which is ten times what it could grow to, and 32 MB at most.

So additions may be refused when only a fifth of the limit is really in use. At 128MB, there's room for about 4,400 of the largest grants across 1,500 of the largest appliances.

From 68%, requests that take access away ignore an `idempotency-key`, so a retried new key replaces the key once more. A later end that has one gets 507, since it may be a late retry that would undo a sooner end.

Three things can still use up the reserve:
- Data from an earlier release or a higher limit opens, but nothing was set aside for it. Raise the limit until a new grant is accepted.
- A flood of requests takes memory while they run, and a reply that's stored for an `idempotency-key` does for a day. Other requests can then get 500, 503 or 507.
- Logging in works when memory is full, and nothing is set aside for thousands of members with 20 sessions each.
