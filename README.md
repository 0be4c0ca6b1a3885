# Eight Slots per Appliance

An HTTP service that packs a household's permissions into each appliance's tiny access table, and orders the edits so that every intermediate state is safe. SPEC.md has the brief, and NOTES.md the rules.
