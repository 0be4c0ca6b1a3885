# Eight Slots per Appliance

An HTTP service that packs a household's permissions into each appliance's tiny access table, and orders the edits so that every intermediate state is safe.

Owners make *grants*, each of which lets one phone use some functions from one time until another. The service groups them into *entries*, each of which gives all of its phones all of its functions. It hands the appliance one edit at a time, and tracks the acknowledgments. NOTES.md has the decisions and limits.

## Running it

    stet build
    tmp/main

It listens on `HOST` and `PORT` (127.0.0.1:8080), and keeps its data in the folder `DATA` (data/). Once it's deployed, set `HOSTS` to the names that it answers to. In another shell:

```sh
field() { python3 -c "import json, sys; print(json.load(sys.stdin)['$1'])"; }
call() { curl -s "127.0.0.1:8080$2" -H "Authorization: Bearer $1" ${3:+--json "$3"}; echo; }

ann=$(curl -s 127.0.0.1:8080/join --json '{"name": "ann", "password": "a long password"}' | field token)
registered=$(call $ann /appliances '{"name": "Oven", "phone": "ann-phone", "functions": ["bake", "light", "service"], "slots": 2}')
oven=/appliances/$(echo "$registered" | field id)
key=$(echo "$registered" | field key)

# Bo gets the one free slot, and the oven takes the edit and acknowledges it.
bo=$(call $ann $oven/grants '{"holder": "Bo", "role": "guest", "phone": "bo-phone", "functions": ["bake", "light"], "until": null}' | field id)
call $key /sync '{"applied": 0}'
call $key /sync '{"applied": 1}'

# The technician has to wait, and Ann is told that withdrawing Bo's grant would help.
call $ann $oven/grants '{"holder": "Cy", "role": "technician", "phone": "cy-phone", "functions": ["service"], "until": "2099-01-01T17:00:00Z"}'
call $ann $oven/waiting

# Bo's grant is "removing" until the oven confirms, and then "removed".
call $ann $oven/withdrawals "{\"grants\": [\"$bo\"]}"
call $key /sync '{"applied": 1}'
call $key /sync '{"applied": 2}'
call $ann $oven

# Di is booked for a Tuesday morning, and is "scheduled". Cy will wait at ten, and nobody at noon.
call $ann $oven/grants '{"holder": "Di", "role": "technician", "phone": "di-phone", "functions": ["light"], "from": "2098-01-07T09:00:00Z", "until": "2098-01-07T12:00:00Z", "booked": true}'
call $ann "$oven/waiting?at=2098-01-07T10:00:00Z"
call $ann "$oven/waiting?at=2098-01-07T12:00:00Z"
```

### When memory is full
The data is kept in memory. Set its limit with `STET_MEMORY`, **to 128MB or more.** However full it gets, an appliance of any size can then still lose access, even after a restart with the same limit. Withdrawals, sooner ends, removing an owner, replacing the key, `/sync`, starts, expiries and viewing all work as usual.

To keep room for those, **a new member, appliance, grant, owner's phone or invitation gets 507 `memory`, and changes nothing, once these would pass 65% of the limit:**
- The memory that's in use.
- What each appliance could still grow by, as its grants start and end and it takes its edits. That's a few KB for most. With the largest table and the longest names, it's about 70 KB once a grant is waiting, has a `from` or shares its phone, and up to 6 MB with 200 grants and bookings.
- Room to work on the largest appliance, which is ten times what it could grow to, and 32 MB at most.

So additions may be refused when only a fifth of the limit is really in use. At 128MB, that leaves room for about 4,400 of the largest grants across 1,500 of the largest appliances.

From 68%, the requests that take access away ignore an `idempotency-key`, so a retry is done again. A retried new key then replaces the key once more. A later end that has an `idempotency-key` gets 507, since it may be a late retry of an end that has since been made sooner.

These can still defeat it:
- **Data from an earlier release, or from a higher limit.** It opens, but nothing was set aside for it. Raise the limit until a new grant is accepted.
- **A flood of requests at once.** Each takes memory while it runs, and a large reply does until it's read or, with an `idempotency-key`, for a day. Other requests can then get 500, 503 or 507.
- **Thousands of members logging in.** Logging in works when memory is full, since an owner may need to, and nothing is set aside for a member's 20 sessions.
- **A full disk.** Nothing can then be saved, even a withdrawal.

## For owners
Send the token from `/join` or `/login` as a bearer token. An error is `{"error": code, "message": text}`, and someone else's appliance gets 404. A write can carry an `idempotency-key` header, so that a retry isn't done twice.

| Route | Body | What it does |
|-|-|-|
| `POST /join`, `/login` | `name`, `password` | Returns a `token`, which `POST /logout` ends |
| `POST /appliances` | `name`, `phone`, `functions`, and optionally `holder`, `slots` (8), `phones_per_entry` (4) and `functions_per_entry` (3) | Registers an appliance with your phone in control, and shows its `key`, once |
| `GET /appliances` | | Lists yours |
| `GET /appliances/:id` | | Shows its `grants`, its `plan`, its `confirmed_table`, any `unconfirmed_edit`, and whether it `needs_key` or is `out_of_step` |
| `POST /appliances/:id/grants` | `holder`, `role` (`family`, `guest` or `technician`), `phone`, `functions`, `until` (a time, or null for no end), and optionally `from` (a time) and `booked` (false) | Adds a grant |
| `PATCH /appliances/:id/grants/:grant` | `until` (a time, or null for no end) | Moves a grant's end, and returns the grant |
| `POST /appliances/:id/withdrawals` | `grants`, a list of ids | Withdraws all of them or none. An owner's phone can be withdrawn from control this way too, and keeps its other grants |
| `GET /appliances/:id/waiting` | | Lists the `waiting` grants, and up to five `ways` to free a slot. With `?grant=ID`, each way gets that grant a place. With `?at=TIME` instead, it lists those that would be waiting then |
| `POST /appliances/:id/invitation` | | Returns a `code` by which another member can become an owner |
| `POST /appliances/:id/owners` | `holder`, `phone`, and a `code` unless you're already an owner | Puts a phone of yours in control |
| `DELETE /appliances/:id/owners/:member` | | Withdraws all of that owner's phones from control, and the grants to those phones |
| `POST /appliances/:id/key` | | Replaces the appliance's `key`, and shows the new one, once |
| `DELETE /appliances/:id` | | Forgets it, once it's in step and only its owners have access. `?abandon=true` doesn't wait for that |

Each way has the grants to `withdraw`, the waiting grants that doing so `lets_in`, the other grants that it `sends_back` to waiting, oldest first, and `ends_by` if they'll all expire anyway. The smallest comes first. A way for one grant may also withdraw waiting grants that would take the room before it, but never an owner's grant, a scheduled one or the one that you asked about. A way may name a booking that's in force.

| A grant's `status` | Means |
|-|-|
| `scheduled` | Its `from` hasn't come. It gives nothing, and has no place |
| `waiting` | No fit was found. It's tried again whenever a grant comes into force, or one that's in force ends |
| `installing` | It has a place, but the appliance may not have all of it yet |
| `active` | The appliance has confirmed all of it |
| `removing` | It was withdrawn or has expired, but the appliance may still allow some of it |
| `removed` | The appliance's confirmed table allows none of it, and nor does any edit that's on its way |
| `superseded` | The same, apart from functions that another grant gives that phone |

**A grant with a `from` starts then,** and is tried like any waiting grant. If that's absent, null or past, it starts now. It has to be before `until` and the year 10000, or gets 400 `bad_from`. **An appliance that's offline starts a grant late,** even a booked one, since it only gets the edit when it next calls.

**A `booked` grant has a place for all of its time,** after the owners and before everyone else. It needs an `until`, or gets 400 `needs_until`. It's accepted exactly when this total, with it, is at most `slots` at every moment of its time, and otherwise gets 409 `no_room`:
- The owners' phones need their number divided by `phones_per_entry`, rounded up.
- Bookings with the same set of functions form a group. It needs its different phones divided by `phones_per_entry`, times its functions divided by `functions_per_entry`, each rounded up.

Unbooked grants give way to a booking, and are `waiting`. When it ends or is withdrawn, they go before those that were waiting when they gave way, or have started since. A new owner's phone is never refused because of bookings. They're then counted again, oldest first, and each that no longer fits becomes an ordinary grant, with `booked` false.

**A grant's end can be moved either way,** while it's `scheduled`, `waiting`, `installing` or `active`. It keeps its id, its age, its status and everything else, nobody gains or loses a place at that moment, and the appliance needs no edit. **The appliance only learns of an earlier end when it next calls,** and keeps allowing the grant until then. A refused request changes nothing, and gets the first of these that applies:

| Refusal | For |
|-|-|
| 400 | A body without `until`, or with any other field |
| 404 | An unknown grant, or someone else's appliance |
| 409 `ended` | A grant that has expired or was withdrawn, even while it's `removing` |
| 409 `owner_grant` | An owner's phone |
| 400 `needs_until` | Null for a booking |
| 400 `past_until`, `far_until` | A time that, rounded down to the millisecond, isn't in the future, or is after the year 9999 |
| 400 `bad_from` | A time that isn't after the grant's `from` |
| 409 `no_room` | A later end for a booking, if the total above would then be over `slots` at some moment |

**`/waiting?at=TIME` looks ahead,** supposing that nothing changes but starts and ends, each at its time. Its `ways` are empty. Write a `+` in the time as `%2B`. It gets 400 along with `grant`, and 400 `too_far` if more than 50 different moments with a start or an end come by then. **A server that was down may differ from its forecast,** since it takes all the starts and ends that it missed as a single change.

**Removing an owner withdraws every grant to the phones whose control that ends,** in the same change, even if they remove themselves. It doesn't matter who made the grant, or whether it's scheduled, waiting or booked. A phone that a remaining owner also has in control keeps its grants. So does one whose control had already ended, so repeating the request withdraws nothing more. **Grants that they made to other phones stay, so look through those,** in case one is for another phone of theirs. To end someone's control and let them cook, send just their control to `/withdrawals`.

**An owner who holds the key is trusted with it,** since they could confirm edits in the appliance's place. When the member who was shown the current key stops being an owner, the key ends in that same change, and gets 401 even if they come back. `needs_key` is then true until an owner replaces the key. **The appliance gets no edits until it's given the new key,** so it keeps allowing what it did, the removed owner's phone included. Its edit numbers then carry on. Removing another owner, or only some of that member's phones, leaves the key working.

**`out_of_step` is true from a report that's refused until the next that's accepted.** Meanwhile the service can't say what the appliance allows. So no grant becomes `removed` or `superseded`, even one that never reached an edit, and deleting the appliance gets 409 `access_remains` unless it's abandoned. Other statuses are as before, and the next accepted report finishes the removals that it can. There are two limits:
- A late report looks like a reset, so both set it. After a late one, the appliance's next call clears it. After a reset or a restore, a late report that happens to match the record clears it too, until the next refusal.
- Nothing can be known between a restore from a backup and the appliance's next call, so a withdrawal made then can be shown as complete when it isn't.

## For appliances
1. When it's paired, take the `key` and the `confirmed_table` of the registration, which holds just the owner's entry. That counts as edit 0.
2. `POST /sync` with the key as a bearer token and `{"applied": N}`, where N is the last edit that was applied. The reply is like `{"edit": {"number": 1, "slot": 1, "entry": {"phones": ["bo-phone"], "functions": ["bake"]}}, "next_expiry": null}`.
3. If the edit's number is above N, replace that slot with the entry, or clear it if the entry is null. Save the slot and the number together, in one step, and call again. Numbers can skip. Ignore an edit whose number isn't above N.
4. Once `edit` is null, call again from time to time, and at `next_expiry`, which is the next start or end of a grant.

A report of an edit that's older than the confirmed one, or was never handed out, gets 409 `out_of_step`. The owners are shown that, and nothing else changes.

## What's proved, and what isn't
The numbers here are those of the rules in NOTES.md. The proofs have these limits:
- They assume that the appliance behaves as above, that nobody else uses its key, and that the data is never restored from a backup. They trust the server library and its store.
- They say what a request does if it runs to its end. One that panics, takes too long, or runs out of memory or disk can still fail, even a withdrawal.
- Times are by the server's clock.
- "The count" is the total that decides whether a booking is accepted. That it's added up rightly is only tested.

**Proved about the appliance's real table,** after any sequence of changes and of lost, late or repeated messages (src/real_table.stet):
- Whatever it allows belongs to a grant that isn't yet `removed` or `superseded` (1).
- Each edit is for a slot that exists, and fits it (2).
- An owner's phone is in control (3). That means someone who was an owner when the appliance's last applied edit was handed out, so they may have been removed since.
- Each edit allows only what's granted, has started and is unexpired when it's handed out (4).
- When a grant becomes `removed`, the table allows none of it, and nor does any edit that could still be applied. For `superseded`, another grant that's in force gives what's left (5).
- It allows all of an `active` grant.
- A report of its latest edit is never refused as out of step. When it's told that there's no edit, it allows exactly what the plan does.

**Proved about the record** that the service keeps of an appliance:
- Whenever the record is brought up to a time, a grant is `scheduled` exactly if its `from` is still to come. After that, it's `waiting` exactly when the plan has no place for it, and a booking never is (10).
- A grant that has a place is `active` exactly when the appliance has confirmed all of it, and has been sent no edit that might take part of it away. If an unconfirmed edit was replaced by another, nothing in that slot counts as confirmed. No grant is `installing` once the update has finished.
- A grant of the appliance's own functions is recorded, unless the appliance has 200 or it's a booking that the count refuses. It stays until it's withdrawn or expires (6).
- Only a new owner's phone unbooks a grant, and that phone is never refused because of bookings.
- The record only refuses a withdrawal for an unknown grant or the last owner.
- Removing an owner ends their control, and leaves no grant to a phone that they had in control, unless a remaining owner has it too (14). Supposing that grants' ids differ, it withdraws nothing else, and an owner's removal is only refused if they're the last.
- A grant expires exactly at its `until`, and only a move changes that (12).
- A move changes one grant's `until` and nothing else, so no place, status or edit. It's refused exactly when the table of refusals above says so for that grant and time, and then changes nothing. Which error it gets is only tested.
- A move never brings back a grant that was withdrawn or has reached its end (12). But if the old end comes while a move is being saved, a read can show the grant as `removing` for that moment.
- Only an owner's grant has `manage`, and there's always an owner, whose grant doesn't expire.
- Only `/sync` hands out an edit or confirms one. Nothing counts as taken away until the latest edit is acknowledged.
- The appliance is `out_of_step` exactly when its latest report was of an edit that's older than the confirmed one, or was never handed out. That report changes nothing else. No grant becomes `removed` or `superseded` until a report is accepted, which finishes all the removals that it can (5). This holds after a restore too.

**Proved about requests and replies.** These proofs are about the values that a route works with. Reading and writing them as text is only tested. So is that a change sends the reply that it made, and that a read or a move uses the current time.
- The view of an appliance lists every grant of its record, with that grant's phone, functions, start, end, `booked` and status. It has the record's plan, confirmed table, unconfirmed edit, `needs_key` and `out_of_step`. A grant's `ended_because` and `ended_at` are only tested.
- A request only shows an appliance that it has read as an owner or is saving, or a forecast of one. A read never shows a grant as `removed` before that's saved.
- Once the appliance has been told that there's no edit, a read shows a plan that's just the entries of its table, however far the clock is set back, until the next start, end or change (13).
- The edit in a reply to `/sync` is the one that's saved, for the appliance whose key was used and the number that it reported. A refused report gets no edit.
- A new grant is saved with the phone, functions and `booked` that were asked for. So are its start and end, to the millisecond, and they're never after the year 9999.
- A move is worked out for the grant that was named and the end that was asked for, rounded down to the millisecond. That the route then saves and shows that new end is only tested, so that part of rule 12 is too.
- When `/withdrawals` succeeds, none of those grants is in force. When an owner's removal succeeds, the grants that are saved are those left by removing the member who was named.
- `/waiting` lists just the waiting grants (6), and its ways are for the grant that was asked about. With `?at=`, it lists just those that wait in the forecast, and no ways.
- Withdrawing what a way names is accepted, and gives a place to just the waiting grants in its `lets_in`, which has the grant that was asked about (8). Its `sends_back` is just the other grants that then lose their place, oldest first. This supposes that grants' ids differ, and that between the advice and the withdrawal no grant starts or expires and nothing else is changed. NOTES.md has a rule about a start or an end that's being saved just then.
- A way never withdraws an owner's grant, a scheduled one, or the one that was asked about. There's at least one way for a grant if withdrawing all the others that are in force, apart from the owners', would place it.

**Proved about who may do what** (7):
- In every route and job, only an owner adds or withdraws grants, moves an end, replaces the key, deletes the appliance or invites another owner. An invitee adds only themselves, which can unbook grants, and needs the right code, in time, from someone who is still an owner. The store also checks at each change that it's by an owner or an invitee.
- What a member gets by naming an appliance, or how they're refused, doesn't depend on any appliance that they don't own, unless they have its invitation's code (src/privacy.stet). That leaves out timing, and the list of one's appliances.

**That access can be taken away when memory is full is only tested (15).** What's proved is that the service asks the store to let through every withdrawal, removal of an owner, sooner end, new key and report, and every start and expiry. It's also proved that a sign-up, and each reply that shows a new appliance, grant, owner's phone or invitation, comes after a check for room. What that check sets aside is an estimate. Drawn appliances never outgrow it, and scripts fill the built server at 128MB and then take access from a small appliance and from the largest.

**Checked on every call.** The proofs above rest on these two checks, and don't say that a search succeeds:
- A search proposes each plan, and a check refuses it unless it's safe. It has to fit the table, have an owner in control, and give no phone a function that it wasn't granted. It also has to serve the whole of every grant that isn't waiting or scheduled, and have a place for every booking that's in force and for no scheduled grant. It's proved that the check ensures those things, and that no plan skips it.
- A search proposes each way for a waiting grant, and it's only given if the plan that would follow places that grant.

**Checked on every change to an appliance:** that an edit is taken or confirmed by the appliance's current key, that the member who was shown a working key is still an owner (9), and that a member owns at most 100 appliances.

**Only tested:**
- That an update finishes, and that rules 1 to 6 hold from request to reply. Random households are run against a model appliance on a bad network, on the record for tables of any size, and through the routes, with power cuts, for small tables and the default one.
- That a registration records the table's sizes as they were sent, that an owner's grant is for the phone that was sent, and that deleting an appliance waits for its withdrawals and for it to be in step.
- That a key outlasts the leaving of an owner who wasn't shown it, that `needs_key` is true exactly while no key works, and that a key which outlasted its owner under an earlier release ends when the server starts.
- That a refused report gets 409, and that `out_of_step` is saved and survives a restart.
- That the search finds a fit. It finds every one for four phones and three functions in 2-by-2 entries, and each of 500 that were planted in eight slots. But it can miss one, and a grant then waits.
- Who waits after a new grant, a new owner, a withdrawal or an expiry, and that a way without `?grant=` frees a slot. Those are judged by trying every table, for four phones and up to four slots. On larger tables, it's tested that no grant waits which only needs a free seat.
- That a booking is accepted, extended and counted again by the count above, and that a plan is then always found for it (10). If the search misses, the planner uses the count's own table.
- That whoever gave way to a lone booking gets their place back (11), even if the search can't find their table again, and who goes first when a booking ends. That's judged by trying every small table too, except where the rules' order goes round in a circle.
- That a forecast is what then happens, its limit of 50 moments, and that starts are caught up after the server was down.
- That setting the clock back by up to a minute undoes no start, that two hours does, and that a way still does what it says after either.
- That a moved end survives crashes and races, and that `next_expiry`, `ends_by`, forecasts and the job that saves ends all follow it.
- That data from before there were bookings is shown as it was, with `booked` false.
- That edits interrupt little, that there are five ways at most, smallest first, and their `ends_by`.
- That a way for a grant spares whom it can. With a long queue the search can run out of time, and its one way may then name more grants than it has to. Spot checks found that in about 2 of 100 questions on drawn appliances with 200 grants.
- That households can't see each other's appliances through any route, that a key isn't stored or logged, and that an update survives crashes, power cuts, a bad disk and races.
- The largest appliance that the limits allow, on the built server, where advice for the last in line takes about a second, and the longest forecast about three. Its changes are also tested for time with the edits of 199 grants unacknowledged.
