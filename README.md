# Eight Slots per Appliance

An HTTP service that packs a household's permissions into each appliance's tiny access table, and orders the edits so that every intermediate state is safe.

Owners make *grants*, each of which lets one phone use some functions until some time. The service groups them into *entries*, each of which gives all of its phones all of its functions. It hands the appliance one edit at a time, and tracks the acknowledgments. NOTES.md has the decisions and limits.

## Running it

    stet build
    tmp/main

It listens on `HOST` and `PORT` (127.0.0.1:8080), and keeps its data in the folder `DATA` (data/). Once it's deployed, set `HOSTS` to the names that it answers to. In another shell:

```sh
field() { python3 -c "import json, sys; print(json.load(sys.stdin)['$1'])"; }
call() { curl -s "127.0.0.1:8080$2" -H "Authorization: Bearer $1" ${3:+--json "$3"}; echo; }

ann=$(curl -s 127.0.0.1:8080/join --json '{"name": "ann", "password": "a long password"}' | field token)
registered=$(call $ann /appliances '{"name": "Oven", "phone": "ann-phone", "functions": ["bake", "light", "service"], "slots": 2}')
oven=/appliances/$(echo "$registered" | field id)
key=$(echo "$registered" | field key)

# Bo gets the one free slot, and the oven takes the edit and acknowledges it.
bo=$(call $ann $oven/grants '{"holder": "Bo", "role": "guest", "phone": "bo-phone", "functions": ["bake", "light"], "until": null}' | field id)
call $key /sync '{"applied": 0}'
call $key /sync '{"applied": 1}'

# The technician has to wait, and Ann is told that withdrawing Bo's grant would help.
call $ann $oven/grants '{"holder": "Cy", "role": "technician", "phone": "cy-phone", "functions": ["service"], "until": "2099-01-01T17:00:00Z"}'
call $ann $oven/waiting

# Bo's grant is "removing" until the oven confirms, and then "removed".
call $ann $oven/withdrawals "{\"grants\": [\"$bo\"]}"
call $key /sync '{"applied": 1}'
call $key /sync '{"applied": 2}'
call $ann $oven
```

## For owners
Send the token from `/join` or `/login` as a bearer token. An error is `{"error": code, "message": text}`, and someone else's appliance gets 404. A write can carry an `idempotency-key` header, so that a retry isn't done twice.

| Route | Body | What it does |
|-|-|-|
| `POST /join`, `/login` | `name`, `password` | Returns a `token`, which `POST /logout` ends |
| `POST /appliances` | `name`, `phone`, `functions`, and optionally `holder`, `slots` (8), `phones_per_entry` (4) and `functions_per_entry` (3) | Registers an appliance with your phone in control, and shows its `key`, once |
| `GET /appliances` | | Lists yours |
| `GET /appliances/:id` | | Shows its `grants`, its `plan`, its `confirmed_table` and any `unconfirmed_edit` |
| `POST /appliances/:id/grants` | `holder`, `role` (`family`, `guest` or `technician`), `phone`, `functions`, `until` (a time, or null for no end) | Adds a grant |
| `POST /appliances/:id/withdrawals` | `grants`, a list of ids | Withdraws all of them or none. An owner's phone is withdrawn this way too |
| `GET /appliances/:id/waiting` | | Lists the `waiting` grants, and up to five `ways` to free a slot. With `?grant=ID`, each way gets that grant a place |
| `POST /appliances/:id/invitation` | | Returns a `code` by which another member can become an owner |
| `POST /appliances/:id/owners` | `holder`, `phone`, and a `code` unless you're already an owner | Puts a phone of yours in control |
| `DELETE /appliances/:id/owners/:member` | | Withdraws all of that owner's phones from control |
| `POST /appliances/:id/key` | | Replaces the appliance's `key` |
| `DELETE /appliances/:id` | | Forgets it, once only its owners have access. `?abandon=true` doesn't wait for that |

Each way has the grants to `withdraw`, the waiting grants that doing so `lets_in`, and `ends_by` if they'll all expire anyway. The smallest comes first. A way for one grant may also withdraw waiting grants that would take the room before it, but never an owner's grant or the one that you asked about.

| A grant's `status` | Means |
|-|-|
| `waiting` | No fit was found. It's tried again whenever a grant is added or ends |
| `installing` | It has a place, but the appliance may not have all of it yet |
| `active` | The appliance has confirmed all of it |
| `removing` | It was withdrawn or has expired, but the appliance may still allow some of it |
| `removed` | The appliance's confirmed table allows none of it, and nor does any edit that's on its way |
| `superseded` | The same, apart from functions that another grant gives that phone |

## For appliances
1. When it's paired, take the `key` and the `confirmed_table` of the registration, which holds just the owner's entry. That counts as edit 0.
2. `POST /sync` with the key as a bearer token and `{"applied": N}`, where N is the last edit that was applied. The reply is like `{"edit": {"number": 1, "slot": 1, "entry": {"phones": ["bo-phone"], "functions": ["bake"]}}, "next_expiry": null}`.
3. If the edit's number is above N, replace that slot with the entry, or clear it if the entry is null. Save the slot and the number together, in one step, and call again. Numbers can skip. Ignore an edit whose number isn't above N.
4. Once `edit` is null, call again from time to time, and at `next_expiry`.

A report of an edit that's older than the confirmed one, or was never handed out, gets 409 `out_of_step`, and changes nothing.

## What's proved, and what isn't
All of this assumes an appliance that behaves as above, and trusts the server library and its store.

**Checked on every call.** A search proposes each plan, and a check refuses it unless it fits the table, gives no phone a function that it wasn't granted, serves the whole of every grant that isn't waiting, and has an owner in control. It's proved that the check ensures those things, and that no plan skips it.

Likewise, a search proposes each way for a waiting grant, and it's only given if the plan that would follow places that grant. It's proved that no way skips that check, that a withdrawal makes the very same plan, and that `lets_in` is exactly the waiting grants that it places, with or without `?grant=`.

**Proved,** about the service's record of an appliance:
- Each edit fits a slot, and allows only what's granted and unexpired when it's handed out.
- After each edit, the table has a phone in control whose holder was an owner when that edit was handed out.
- A call by the appliance adds nothing to what it may allow, beyond what's granted then. It takes nothing away from that unless it acknowledges the latest edit.
- A grant becomes `removed` only if neither the confirmed table nor any unacknowledged edit allows any of it. Whatever those do allow belongs to a grant that's still in force or `removing`.
- Only an owner's grant has `manage`, and there's always an owner, whose grant doesn't expire.
- A way for a grant never names that grant or an owner's. There's at least one way if withdrawing all the others, apart from the owners', would place it.

**Checked on every change to the store:** only an owner adds or withdraws grants or invites another owner, an invitee adds only themselves, and only the appliance's key takes or confirms an edit.

**Only tested:**
- That the record matches the real table when messages are lost, late or repeated, that an update always finishes, and that replies show the record truly. Random households are run against a model appliance.
- That the search finds a fit. It finds every one for four phones and three functions in 2-by-2 entries, and each of 500 that were planted in eight slots. But it can miss one, and a grant then waits.
- Who waits, that a way without `?grant=` frees a slot, and that edits interrupt little.
- That the route gives the advice for the right grant, that there are five ways at most, smallest first, and their `ends_by`.
- That a way for a grant spares whom it can. With a long queue the search can run out of time, and its one way may then name more grants than it has to. Spot checks found that in about 2 of 100 questions on drawn appliances with 200 grants.
- That households can't see each other's appliances, and that an update survives crashes, power cuts, a bad disk and races.
- The largest appliance that the limits allow, on the built server, where advice for the last in line takes about a second.
