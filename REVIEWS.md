# Reviews

## 2027-01-09, a second review, of a11b3a9
Two bugs were found. The code is the same as in the review below, so its bug is still open too. A set-back clock and a full disk were tried in `scenarios`, which runs the real server on a simulated clock and disk. The rest was seen on the built server.

### Bug 1: when memory is full, other households' `/sync` calls stop even a small appliance from losing access
The earlier bug needs a large appliance, and wasn't seen at 512MB or 1GB. This one needs only four guests, and was seen at 128MB, 512MB and 1GB.

**Input.** Start the server with `STET_MEMORY=128MB`, and don't restart it.
1. Ann registers an oven with the default table. She grants bake and light to each of four phones whose ids are UUIDs, so that they share an entry, and the oven confirms every edit. One of them is Bo's.
2. Fifteen other members register 100 appliances each, with 32 slots, entries of 8 by 8, and 63 functions whose names have 32 characters. They grant all of those to new phones with ids of 64 characters, on each appliance in turn, until ten in a row get 507. That takes about 13,000 grants. These appliances haven't called yet.
3. Each of them now calls `/sync` and takes its edits, until it has them all or gets 507. After that they keep calling, about 100 times a second between them.
4. Ann withdraws Bo's grant, or moves its end sooner and lets it expire. Her oven calls `/sync`.

**Right answer.** The oven gets 200, and the edit that takes Bo out. NOTES.md says that a withdrawal, an expiry and `/sync` work when memory is full, and its one exception is a restart. It does work if step 3 is left out.

**What it did.** Ann got 200, but the oven got 507 `memory` at every call for as long as I tried, which was three minutes. Bo stayed `removing`, and the oven kept allowing him bake. That happened to every such oven, whether Bo was withdrawn or expired. Anyone may join, so strangers can bring this about.

| The others | Limit | Their appliances that got 507 in step 3 | Ann's oven | After a restart with the same limit |
|-|-|-|-|-|
| As above | 128MB | 1,240 of 1,500 | 507 | Still 507 |
| As above, with 120 members | 1GB | 10,303 of 12,000 | 507 | It got its edit |
| 80 members, with default tables and 11 or 12 grants of three short functions on each | 128MB | 6,826 of 8,000 | 507 | It got its edit |

If the others stopped calling after step 3, the oven got its edit within ten seconds. Withdrawing a guest who had an entry to himself worked even while they called.

### Bug 2, a small one: after the clock is set back by under a minute, the owner and the appliance are told different things
**Input.** On 2 slots, Bo has bake, and Cy is booked for service from 12:00 until 13:00. At 12:00:04 the oven has confirmed Cy, and Bo is waiting. Set the server's clock back 50 seconds. The oven calls `/sync`, and Ann views it.

**Right answer.** NOTES.md says that the grant "is `scheduled` again, and the appliance's next edits take it away". So the oven gets an edit that replaces Cy with Bo, and `next_expiry` 12:00. That's what happens when the clock is set back two hours.

**What it did.** Ann was shown Cy as `scheduled`, Bo as `installing`, and a `plan` with Bo and without Cy. But the oven got `"edit": null` and `next_expiry` 13:00, so it kept allowing Cy and not Bo. It was the same 30 seconds later, and they agreed again once the clock had passed 12:00.

### More known gaps that could hurt a user, for the owner to decide
README.md or NOTES.md names each of these, so they aren't counted as bugs.
- **A restore gives a removed owner the appliance back.** I backed up, had Ann remove Bea, and restored. Bea's old token worked on the oven again, and she removed Ann, who then got 404 and so couldn't abandon it.
- **A removed owner keeps what she granted herself.** Bea granted bake to her own phone. After Ann removed her, her control was `removed`, but that grant was `active` and the oven still allowed it.
- **When memory is full, a sole owner's lost phone stays in control.** Adding her new phone got 507, and withdrawing the lost one got 409 `last_owner`.
- **When the disk is full, nothing can be taken away.** A withdrawal and a sooner end got 507, and `/sync` was refused once a grant had expired, so the oven kept allowing it. `/healthz` still gave 200. When there was room again, the expiry went through without a restart.

### Noticed, and not counted as bugs
- One member with one appliance of 200 grants took the server to 511 MB of a 1GB limit, by repeating a withdrawal 99,000 times with new idempotency keys. A restart didn't free that. Others' requests still worked. NOTES.md only gives what a member's appliances can take, which is about 200 MB.
- A `holder` can have 100 bytes, so 51 of "é" got 400. Neither README.md nor NOTES.md gives that limit.

### Tried, with nothing wrong found
- Upgrades from the builds of 4fc2d65, 867ae20 and be6ecf1, each with 150 drawn households, some in the middle of an update. Each was shown as before, took moves and bookings, and finished its update with just the `active` grants allowed.
- 50,000 appliances whose guests all expired at one moment. The server started in half a second, and a sample of 100 were all `removed` within four seconds.
- A stranger with 100 of the largest appliances, each with a start or an end every half second. Another household's calls took under 0.3 s, and its expiry reached the oven.
- Thirteen appliances with 150 grants and up to 50 staggered bookings, shaped to make planning slow. No change took over 0.2 s, and no advice or forecast much over 2 s.
- A clock set back two hours across a booking's start, and then forward again.
- A retry by a member who had meanwhile been removed from another appliance, a used invitation, a repeated request for a new key, and an appliance's key after its owner logged out.

## 2027-01-09, of a959c03
One bug was found. Everything below was seen on the built server.

### Bug: when memory is full, access can't be taken away from an appliance with many grants
**Input.** Start the server with `STET_MEMORY=128MB`, and don't restart it.
1. Ann registers an appliance with 32 slots, entries of 8 by 8, and 63 functions whose names have 32 characters. She grants all of them to each of 200 phones whose ids have 64 characters, and the appliance confirms every edit. One active grant ends in a minute.
2. Six other members register 100 appliances each, and add grants to them in turn until ten in a row get 507, as test/full.stet does. That takes about 20,000 grants.
3. Ann withdraws one active grant, and moves the end of another sooner. The appliance calls `/sync`, and again after that minute.

**Right answer.** Each gets 200, and the appliance is handed the edits. TICKET.md says "Making a grant end sooner works when memory is full". NOTES.md says the same of a withdrawal, removing an owner, an expiry, replacing the key and `/sync`. Its one exception is a restart with a limit that the data already nearly fills.

**What it did.** Each got 507 `memory`, and so did retries for as long as I tried, which was half a minute. So the appliance got no edit, and still allowed the guest whose grant had expired. In another such run, removing an owner and replacing the key got 507 too, a withdrawal still did after 80 quiet seconds, and viewing the appliance got 503. Anyone may join, so strangers can bring this about.

It depends on the appliance's size and the limit, and finished grants count. These were refused with 503 or 507, where "all" is a withdrawal, removing an owner, a sooner end, a new key and `/sync`:

| Appliance | 54MB | 128MB | 256MB | 512MB |
|-|-|-|-|-|
| Default table, 10 grants and 250 finished, each of bake, light, grill and service | none | none | none | none |
| The same with 200 grants | withdrawal (off and on), removing an owner | none | none | none |
| Default table, 10 grants and 250 finished, each of 20 functions like `program-01` | all | none | none | none |
| Ann's above, with 100 grants | all | withdrawal, removing an owner | none | none |
| Ann's above | all | all | withdrawal, removing an owner | none |

The first three rows have UUIDs as phones' ids. With 199 grants and 199 finished, Ann's was refused a sooner end and `/sync` at 256MB too. At 512MB and 1GB, those and a withdrawal worked even with 250 finished.

### Known gaps that could hurt a user, for the owner to decide
README.md or NOTES.md names each of these, so they aren't counted as bugs.
- **After a restore, a withdrawal can be shown as complete for good.** I backed up before Bo's edit, let the oven apply it, restored, and withdrew Bo. He was `removed`, and stayed so after the oven's report was refused, while the oven allowed him bake. One late report of 0 then cleared `out_of_step`, so nothing warned of it until the next refusal.
- **Removing the owner who was shown the key stops every edit.** Her phone stayed in control, and a guest whose grant then expired kept bake. That lasts until someone gives the oven a new key.
- **A sooner end only takes effect when the appliance next calls.** The oven had been told `next_expiry` null, and allowed Bo past his new end. He was rightly shown as `removing`. README.md only tells an appliance to call "from time to time".
- **A late-running repair can't run into the next booking.** On 2 slots with two bookings back to back, a millisecond more for the first got 409 `no_room`, which the ticket doesn't list. This is the open question in NOTES.md.
- **A grant can be shown as ended, and then be active again.** I sent moves within 1.5 ms of the old end, while reading without pause. For 34 of the 51 that were accepted, a read showed `removing` in between. A client that acts on that status would see rule 17 broken.
- **Two grants that would fit together can both wait.** On 2 slots, Bo has bake and light, and a grant of service waits. Cy's separate grants of bake and light both waited, though Bo's entry had a seat for him.

### Tried, with nothing wrong found
- 660 drawn households in real time, with 21,000 steps, against a separate model and an appliance that loses and delays edits. That checked starts, ends, moves and each of their refusals, the booking count, unbooking, ways, `ends_by`, `next_expiry`, forecasts, and what the appliance really allowed.
- 40,000 lone bookings with moved ends, by forecast. Everyone who gave way got their place back.
- 330 drawn appliances with up to 200 grants, on tables up to the largest, with bookings, new owners and withdrawals. No request failed or took a second.
- Odd bodies, times, names and edit numbers, including leap seconds, offsets, and the years 0 and 9999.
- A stranger, a removed owner, an appliance's key on an owner's route, and repeats with an idempotency key.
- A move racing a booking, ten kills in a stream of moves, an end that passed while the server was down, a second server on the same data, and a data file cut short.

I didn't try setting the clock back, or a full disk.
