# Reviews

## 2027-01-09, of a959c03
One bug was found. Everything below was seen on the built server.

### Bug: when memory is full, access can't be taken away from an appliance with many grants
**Input.** Start the server with `STET_MEMORY=128MB`, and don't restart it.
1. Ann registers an appliance with 32 slots, entries of 8 by 8, and 63 functions whose names have 32 characters. She grants all of them to each of 200 phones whose ids have 64 characters, and the appliance confirms every edit. One active grant ends in a minute.
2. Six other members register 100 appliances each, and add grants to them in turn until ten in a row get 507, as test/full.stet does. That takes about 20,000 grants.
3. Ann withdraws one active grant, and moves the end of another sooner. The appliance calls `/sync`, and again after that minute.

**Right answer.** Each gets 200, and the appliance is handed the edits. TICKET.md says "Making a grant end sooner works when memory is full". NOTES.md says the same of a withdrawal, removing an owner, an expiry, replacing the key and `/sync`. Its one exception is a restart with a limit that the data already nearly fills.

**What it did.** Each got 507 `memory`, and so did retries for as long as I tried, which was half a minute. So the appliance got no edit, and still allowed the guest whose grant had expired. In another such run, removing an owner and replacing the key got 507 too, a withdrawal still did after 80 quiet seconds, and viewing the appliance got 503. Anyone may join, so strangers can bring this about.

It depends on the appliance's size and the limit, and finished grants count. These were refused with 503 or 507, where "all" is a withdrawal, removing an owner, a sooner end, a new key and `/sync`:

| Appliance | 54MB | 128MB | 256MB | 512MB |
|-|-|-|-|-|
| Default table, 10 grants and 250 finished, each of bake, light, grill and service | none | none | none | none |
| The same with 200 grants | withdrawal (off and on), removing an owner | none | none | none |
| Default table, 10 grants and 250 finished, each of 20 functions like `program-01` | all | none | none | none |
| Ann's above, with 100 grants | all | withdrawal, removing an owner | none | none |
| Ann's above | all | all | withdrawal, removing an owner | none |

The first three rows have UUIDs as phones' ids. With 199 grants and 199 finished, Ann's was refused a sooner end and `/sync` at 256MB too. At 512MB and 1GB, those and a withdrawal worked even with 250 finished.

### Known gaps that could hurt a user, for the owner to decide
README.md or NOTES.md names each of these, so they aren't counted as bugs.
- **After a restore, a withdrawal can be shown as complete for good.** I backed up before Bo's edit, let the oven apply it, restored, and withdrew Bo. He was `removed`, and stayed so after the oven's report was refused, while the oven allowed him bake. One late report of 0 then cleared `out_of_step`, so nothing warned of it until the next refusal.
- **Removing the owner who was shown the key stops every edit.** Her phone stayed in control, and a guest whose grant then expired kept bake. That lasts until someone gives the oven a new key.
- **A sooner end only takes effect when the appliance next calls.** The oven had been told `next_expiry` null, and allowed Bo past his new end. He was rightly shown as `removing`. README.md only tells an appliance to call "from time to time".
- **A late-running repair can't run into the next booking.** On 2 slots with two bookings back to back, a millisecond more for the first got 409 `no_room`, which the ticket doesn't list. This is the open question in NOTES.md.
- **A grant can be shown as ended, and then be active again.** I sent moves within 1.5 ms of the old end, while reading without pause. For 34 of the 51 that were accepted, a read showed `removing` in between. A client that acts on that status would see rule 17 broken.
- **Two grants that would fit together can both wait.** On 2 slots, Bo has bake and light, and a grant of service waits. Cy's separate grants of bake and light both waited, though Bo's entry had a seat for him.

### Tried, with nothing wrong found
- 660 drawn households in real time, with 21,000 steps, against a separate model and an appliance that loses and delays edits. That checked starts, ends, moves and each of their refusals, the booking count, unbooking, ways, `ends_by`, `next_expiry`, forecasts, and what the appliance really allowed.
- 40,000 lone bookings with moved ends, by forecast. Everyone who gave way got their place back.
- 330 drawn appliances with up to 200 grants, on tables up to the largest, with bookings, new owners and withdrawals. No request failed or took a second.
- Odd bodies, times, names and edit numbers, including leap seconds, offsets, and the years 0 and 9999.
- A stranger, a removed owner, an appliance's key on an owner's route, and repeats with an idempotency key.
- A move racing a booking, ten kills in a stream of moves, an end that passed while the server was down, a second server on the same data, and a data file cut short.

I didn't try setting the clock back, or a full disk.
