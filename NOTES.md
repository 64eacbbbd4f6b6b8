# Notes

## Open questions
- **What are the sections and their limits?** The spec only says that readings get a shorter one. A new folder starts with Safety 24 hours, Readings 4, Equipment 72, Work in progress 48 and General 168. These are guesses, which the terminal should check.
- **Must every paragraph be rewritten, confirmed or closed on every shift?** Here only those past their limit must be. Otherwise nothing would ever fade.
- **Who may sign?** Operators are taken at their word. There are no passwords.
- **What if an operator leaves without signing?** The next one can take over. The unfinished note is then filed as it stands, marked as not signed, and its text keeps its age.

## Rules that must always hold
1. Old text never passes for new. Carrying it forward, moving it or copying it keeps its age.
2. Fixing one word doesn't refresh the rest of its paragraph.
3. Nobody signs a note with anything in it that's past its section's limit.
4. A signed note never changes.
5. No paragraph disappears without being listed for the next reader.
6. I'm shown everything that changed since I was last on duty, even if it came and went while I was away.
7. A crash or a power cut doesn't lose a signed note, or more than the last moment of my typing.
