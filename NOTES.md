# Notes

## Open questions
The brief leaves these open. Each says what the service does for now.
- **What is "in control"?** An owner's phone has `manage`, a function that every appliance has and only owners get. It includes no other function, so an owner who wants to cook grants that to their own phone.
- **Can an entry expire by itself?** The brief gives entries only phones and functions, so no. An appliance that's offline keeps allowing an expired or withdrawn grant, and the service shows that grant as `removing` until the appliance confirms.
- **May an update interrupt someone who keeps their access?** The brief only forbids allowing too much. When a full table has to be regrouped, a phone may lose a function between two edits. Each edit is chosen to cut off as little as it can.
- **Who waits when not everything fits?** Owners come first, then grants that already have a place, then the rest, oldest first. A role gives no priority.

## Rules that must always hold
1. Nobody gets a function that I didn't grant them, however the entries are shared.
2. The appliance is never sent more than its table can hold.
3. Wherever an update is cut off, an owner is still in control.
4. Wherever an update is cut off, the appliance allows nothing beyond what it allowed before and what I grant now.
5. When I'm told that a withdrawal is complete, the appliance has confirmed it.
6. No grant is dropped in silence: it has a place in the table, or I'm told that it's waiting.
7. Only an appliance's owners see or change its grants, and only the appliance confirms an edit.
