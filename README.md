# Who May Bowl Next

Replays a cricket match to say which players may bowl. SPEC.md has the brief, and NOTES.md the rules.
