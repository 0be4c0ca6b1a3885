# Notes

## Open questions
None.

## Rules that must always hold
1. Nobody gets a function that I didn't grant them, however the entries are shared.
2. The appliance is never sent more than its table can hold.
3. Wherever an update is cut off, an owner is still in control.
4. Wherever an update is cut off, the appliance allows nothing beyond what it allowed before and what I grant now. It's never sent anything on the strength of a grant before its `from`.
5. When I'm told that a withdrawal is complete, the appliance has confirmed it. None becomes complete while the appliance's latest report stands refused.
6. No grant is dropped in silence: it has a place in the table, or I'm told that it's waiting.
7. Only an appliance's owners see or change its grants, and only the appliance confirms an edit.
8. If I withdraw just what a way names, and nothing else has changed, exactly the waiting grants in its `lets_in` get a place, and exactly the others in its `sends_back` lose theirs. A way for one grant lets that grant in.
9. No key that a member was shown works once they've stopped being an owner, unless they left and came back under an earlier release.
10. While a grant shows `booked`, it has a place for all of its time.
11. Whoever gave way to a lone booking gets their place back when it ends, if nothing else has changed.
12. Unless I withdraw it, a grant ends at the last `until` that was accepted for it, and at no other. Moving an end never brings back a grant that has ended.
13. However the clock was set back, when the appliance has just been told that there's no edit, the plan that I'm shown is its table.
14. Removing an owner leaves no grant to the phones whose control that ends, unless a remaining owner shares them.
15. When other households have filled memory, I can still take access away, and my appliance still gets the edits. README.md gives the limits of that.

## Other rules

### Who gets a place
- When not everything fits, owners come first, then bookings, then grants that already have a place, then the rest, oldest first. A grant's age counts from when it was made. A role gives no priority.
- A grant is placed whole or not at all. A later grant that fits goes past an earlier one that doesn't, and one that's too large for the table waits until it ends. Those that were passed over are then tried again, up to 250 tries in all, since a later grant can let an earlier one share an entry.
- A phone's waiting grants are each tried alone, unless all of the queue fits. So if `bake` and `light` are granted separately, and the only free seat is in an entry with both, they both wait while anyone else does. One grant of both would get the seat.
- Ending one of a phone's several grants can split a shared entry, and the newest grants may then go back to waiting. A new owner's phone can displace them too, unless other owners' phones leave it no seat. Adding or withdrawing a `scheduled` grant changes nobody's place, even if it's booked.
- A grant that loses its place as a booking starts has a claim, but one that gives way to a new owner's phone doesn't. The claim counts only when a booking that's in force ends, is withdrawn or is unbooked. The grant then goes before every unbooked grant that had no place when it gave way, even one that has a place by then. Of two grants' claims against each other, the earlier wins, and each dates from the first time that its grant gave way while the other had no place. All claims lapse once no booking is in force.
- A way for a grant spares whom it can: with any one of its grants left out, or all of one phone's, that grant would still wait. But time comes first. After about a second's work, the search gives the ways that it has finished, or else the first as it stands.

### Edits
- Each edit is chosen to cut off as little as it can, but when a full table has to be regrouped, a phone that keeps its access may lose a function between two edits. An edit that takes access away goes before one that adds it, unless it would interrupt more of what's meant to stay, or leave no owner in control.
- An edit that was handed out before a withdrawal may still reach the appliance after it, so the grant stays `removing` until the edit that overwrites it is acknowledged. A grant that never reached an edit is `removed` as soon as its withdrawal or expiry is saved, unless the appliance is out of step.

### Time
- A grant's `from` is rounded up to the millisecond and `until` down, before they're compared. A grant shows its rounded `from`, even a past one. A `from` that isn't a time gets `bad_from`, and so does one before the year 0 in UTC, which a reply couldn't show.
- Starts and ends at one moment are a single change, and so are all those that the server missed while it was busy.
- A read doesn't wait for a change that's being saved, which can show in two ways:
  - If a start or an end comes while another is being saved, a read takes both at once, while the store takes them in turn, and the two plans can differ. Who is shown as waiting can then change a moment later, and a way from that read may not do what it says. In rule 8, that counts as something else having changed.
  - A move counts from when the server takes it. If the old end comes before that's saved, a read shows the grant as `removing`, though it hasn't ended and the appliance is sent nothing for that.
- While the server keeps running, setting its clock back by up to a minute undoes no start that has been saved, which takes a moment. Steps in quick succession add up. After a larger step, or a restart, a grant whose `from` is to come is `scheduled` again from the appliance's next accepted report, whose edits take it away. An owner's change does that too, apart from `/withdrawals`, which starts from what they were shown. Until then, reads show the grant as started. An end that has been saved is final.

### Owners and keys
- An owner is in control when their phone has `manage`, a function that every appliance has and only owners get. It includes no other function, so an owner who wants to cook grants that to their own phone.
- All owners are equal, and any may remove another. The last owner's phone can't be withdrawn.
- An invitation works once, for 24 hours, and only while its inviter is an owner. A new one replaces it.
- In rule 14, a remaining owner shares a phone if they've put it in control and that hasn't been withdrawn, even if it's `waiting`.
- The service knows who was shown each key, even one from an earlier release. If it ever didn't, any owner's leaving would end that key. A key whose member left under an earlier release ends when the server starts. If they also came back under that release, it works until they next leave.

### Full memory
- When memory is full, sending a grant's end again unchanged works as a sooner end does, and an appliance can still be deleted. A sign-up gets its 507 before its name and password are checked.
