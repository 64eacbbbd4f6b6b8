# Notes

## Open questions
- Should a copy of a whole saved paragraph lose its invisible characters? They're to be dropped from whatever is pasted, but the copy would then be a new wording, against rule 11. So it keeps them, whether it's made by `p`, Ctrl-V or the terminal.
- Should a paste's last line break leave a space when no paragraph is open? That was asked for only while typing, so it doesn't, and whatever is added after `e` follows straight on.

## Rules that must always hold
1. Old text never passes for new. Carrying it forward, moving it or copying it keeps its age.
2. Fixing one word doesn't refresh the rest of its paragraph.
3. Nobody signs a note with anything in it that's past its section's limit.
4. A signed note never changes.
5. No paragraph disappears without being listed for the next reader, except a slip: one that's added in a shift and closed in it with no reason. If I leave a paragraph closed with a reason, the next reader sees its last words and that reason.
6. I'm shown everything that changed since I was last on duty, even if it came and went while I was away.
7. A crash or a power cut doesn't lose a signed note, or more than the last moment of my typing.
8. After `e`, Enter or `r` on a paragraph, the letters that I type are words, never commands. Once I'm typing in a paragraph, they're words until I press Esc, however often I press Enter.
9. Deleting the newest note's file never gets a signed shift shown as unsigned, or signed again.
10. Pressing Enter never confirms a paragraph or loses what I typed, and no signed note has an empty paragraph.
11. Confirming, moving or copying a paragraph, or retyping the same words, never shortens the time that its wording is shown to have stood.
12. Reading a past changes nothing in the draft or in any note.
13. `b` only ever gives a paragraph words that it was itself filed with, and changes no other paragraph.
14. After a `b` that changed something, one `u` leaves the draft exactly as it was.
15. Pasting never joins two words that a space, tab or line break kept apart.
16. Neither starting nor quitting the program ever throws away a draft without telling me.

## Other rules
- A new folder starts with Safety 24 hours, Readings 4, Equipment 72, Work in progress 48 and General 168.
- Only the paragraphs that are past their limit must be rewritten, confirmed or closed.
- Operators are taken at their word. There are no passwords.
- If an operator leaves without signing, the next one can take over. The unfinished note is then filed as it stands, marked as not signed, and its text keeps its age.
- Age is clock time, counted from the start of the minute in which the text was typed or confirmed. Text exactly at its limit isn't yet past it. A shift's own text can become overdue before that shift ends.
- Spaces are never overdue. A tab, a no-break space or a line break that's pasted becomes a plain space. Deleting words refreshes nothing, and needs no confirmation.
- Typing or pasting only invisible characters does nothing, even over a selection. Ctrl-V drops them from part of a paragraph. They aren't dropped from what `b` brings back, a name or a reason.
- Text dated more than five minutes in the future has no known age, and must be confirmed.
- The lines of a terminal's paste are joined by spaces, and a closed paragraph counts among those that a line may match. A terminal that doesn't mark its pastes makes them look like typing.
- While typing, a paste's last line break leaves a space, unless one comes just before it. A paste of only spaces, tabs or line breaks leaves one space, or does nothing if anything is selected. In a name or a reason, each pasted line break is a space.
- A terminal sends Alt and a key just as it sends a quick Esc and that key. On the draft, a command key then counts as Esc and the command, and any other leaves the paragraph open. While typing, though, Alt with Up, Down, Home, End, a page key, Tab or Enter does nothing, with or without Shift. Alt-b may be Option-Left, so it does nothing whether or not a paragraph is being typed in. Other screens don't take it as Esc.
- There's no way to confirm several paragraphs at once.
- A paragraph that's moved to another section comes under that section's limit, even if it was overdue.
- Enter does nothing in a paragraph that's empty or has only spaces, whether it's new or its words were just deleted, and it adds no step to undo.
- Deleting all of a paragraph's words and then pressing Esc closes it, and it keeps its reason if it was closed before. If the program stops before that edit is finished, it's left empty instead, and is still listed as removed.
- A removed paragraph is listed as the previous note had it, and also with its last words if the shift reworded it before closing it. One that the shift added is listed with its last words and section, and says so. Either is one change, and its age never stops a signature.
- A closed paragraph that's retyped in the same words hasn't changed, so it stays closed and keeps its ages. One `u` after any edit of a closed paragraph leaves it closed with its reason, even if the edit changed nothing. If the program stops during that edit, it counts as finished.
- An operator was last on duty in the last shift that was filed under their name, signed or not. Names match whatever their case. Someone with no such shift gets the whole note, with the changes from the last signed shift on, and a warning if any earlier note can't be read, since it may be theirs.
- An operator is told "You have no earlier shift" only if every note could be read when the program started, and still can. Otherwise it's "No earlier shift was found".
- A briefing's count that may include a lost note's changes names no operator, and gives all the shifts that it covers. That's from shift 1 if the note that the briefing starts from is lost. A removal that first shows after a lost note is "by someone" in those shifts, unless the later note itself lists it.
- When two paragraphs swap places, either may be listed as moved. CHANGED BACK marks only one whose words or section changed and changed back.
- A confirmation isn't listed as a change. A section's new limit is, for each paragraph in it.
- Reading a briefing doesn't start a shift. Its ages are brought up to date each minute.
- A briefing that shows someone's unfinished draft marks and counts that draft's open paragraphs. Two paragraphs in the same wording count as two. The review's list of them is brought up to date each minute.
- How long each wording has stood is read from the notes at each sign-in and takeover. A past is read each time that it's opened.
- A note that follows lost ones is compared with the nearest one before them that can be read. A wording or a move that first shows in it is given the shifts that may have made it, and no operator, and that note doesn't count as confirming the new wording.
- A copy that's put in another section is listed in its past as "Copied from", and not as a move.
- A paragraph that's left closed doesn't count as confirmed, even if the shift confirmed it first.
- `b` brings a wording back with the spaces and ages that the paragraph was last filed with in it. So two `b`s don't bring back what was typed or confirmed in this shift, which takes `u`. A paragraph that a restart left empty gets its last filed wording.
- A closed paragraph's past has the words and the section that it was closed with. A paragraph with no words has no wording and no "Worded" line, and its past is what the filed notes say of it.
- Spaces needn't be retyped for a shift to count as confirming, and text of unknown age never counts. An operator's count goes under their name as it was spelled in the first of those shifts.
- A section that's dropped from sections.json stays, with its old limit, until it's empty.
- Undo reaches back to when the shift began or the program started.
- In a small window, the parts of the draft's screen give up rows in this order, and only until the draft has three: the color key, the help, the lines about who wrote the paragraph, the rule above them, the title and the warnings. Each warning keeps its first row, and the question of why a paragraph is closed always stays.
- Only one window can have a folder open.
- If the last note or the draft is damaged, the program names the file and doesn't start. An older note that's missing or damaged only brings a warning, at sign-in and in any briefing that needs it. What that shift changed is then listed under the next one, below a line that gives the shifts that may have made those changes. If the next one removed a paragraph that the lost one had reworded, both wordings are listed.
- A draft from before the last note stops the program even if its own shift's note is missing. The last note's file is named with it.
- A note is filed once its copy is in draft.json, so it can't be signed while that file can't be saved. If its own file then can't be written, the screen asks for a restart, and no shift can begin until then. A note that's filed by a takeover is copied too. The sign-in screen names a file that was put back until the next note is filed or the program ends.
- A draft is open on every screen, even the sign-in screen, from when it's begun or the program starts until it's filed.
- If the draft can't be saved, the screen says so and editing goes on. If it still can't at the end, it's printed.
