# Notes

## Rules that must always hold
1. Old text never passes for new. Carrying it forward, moving it or copying it keeps its age.
2. Fixing one word doesn't refresh the rest of its paragraph.
3. Nobody signs a note with anything in it that's past its section's limit.
4. A signed note never changes.
5. No paragraph disappears without being listed for the next reader, except a slip: one that's added in a shift and closed in it with no reason. If I leave a paragraph closed with a reason, the next reader sees its last words and that reason.
6. I'm shown everything that changed since I was last on duty, even if it came and went while I was away.
7. A crash or a power cut doesn't lose a signed note, or more than the last moment of my typing.
8. After `e`, Enter or `r` on a paragraph, the letters that I type are words, never commands. Once I'm typing in a paragraph, they're words until I press Esc, however often I press Enter.
9. Deleting the newest note's file never gets a signed shift shown as unsigned, or signed again.
10. Pressing Enter never confirms a paragraph or loses what I typed, and no signed note has an empty paragraph.
11. Confirming, moving or copying a paragraph, or retyping the same words, never shortens the time that its wording is shown to have stood.
12. Reading a past changes nothing in the draft or in any note.
13. `b` only ever gives a paragraph words that it was itself filed with, and changes no other paragraph.
14. After a `b` that changed something, one `u` leaves the draft exactly as it was.
15. Pasting never joins two words that a space, tab or line break kept apart.
16. Neither starting nor quitting the program ever throws away a draft without telling me.

## Other rules
These are the ones that neither SPEC.md nor README.md gives.

### Ages and limits
- A new folder starts with Safety 24 hours, Readings 4, Equipment 72, Work in progress 48 and General 168.
- Age is clock time, counted from the start of the minute in which the text was typed or confirmed. Text exactly at its limit isn't yet past it. A shift's own text can become overdue before that shift ends.
- Text dated more than five minutes in the future has no known age, and must be confirmed.
- Spaces are never overdue. Deleting words refreshes nothing, and needs no confirmation.
- Paragraphs are confirmed one at a time.
- A paragraph that's moved to another section comes under that section's limit, even if it was overdue.
- A section that's dropped from sections.json stays, with its old limit, until it's empty.

### Shifts and saving
- Operators are taken at their word, with no passwords. Names match whatever their case.
- If an operator leaves without signing, the next one can take over. The unfinished note is then filed as it stands, marked as not signed, and its text keeps its age.
- Only one window can have a folder open.
- A draft is open on every screen, even the sign-in screen, from when it's begun or the program starts until it's filed. If it can't be saved, the screen says so and editing goes on. It's saved once more as the program ends, or else printed.
- A note is filed once its copy is in draft.json, even by a takeover, so it can't be filed while that file can't be saved. If its own file then can't be written, the screen asks for a restart, and no shift can begin until then.
- A damaged draft stops the program, which names the file. So does a draft from before the last note. If its own shift's note is missing, the last note's file is named with it.

### Typing and pasting
- Undo reaches back to when the shift began or the program started. An Enter that does nothing is no step to undo.
- On the draft, Alt with a command's key counts as Esc and then that command, apart from the keys that README.md says do nothing. Alt with any other key leaves the paragraph open.
- In a paragraph, each pasted tab or no-break space becomes a plain space, and so does a line break, unless a space comes just before it. In a name or a reason, each pasted line break is a space.
- A pasted line can take its ages from a closed paragraph too.
- Typing or pasting only invisible characters does nothing, even over a selection.

### Closing
- Deleting all of a paragraph's words and then pressing Esc closes it, and it keeps its reason if it was closed before. If the program stops before that edit is finished, it's left empty instead, and is still listed as removed.
- A closed paragraph that's retyped in the same words hasn't changed, so it stays closed and keeps its ages. One `u` after any edit of a closed paragraph leaves it closed with its reason, even if the edit changed nothing. If the program stops during that edit, it counts as finished.
- A removed paragraph is listed as the previous note had it, and also with its last words if the shift reworded it before closing it. One that the shift added is listed with its last words and section, and says so. Either is one change, and its age never stops a signature.

### Briefings
- An operator was last on duty in the last shift that was filed under their name, signed or not. Someone with no such shift gets the whole note, with the changes from the last signed shift on.
- Reading a briefing doesn't start a shift. Its ages and marks are brought up to date each minute, and so is the review's list of what's unchanged.
- A confirmation isn't listed as a change. A section's new limit is, for each paragraph in it.
- When two paragraphs swap places, either may be listed as moved. CHANGED BACK marks only one whose words or section changed and changed back.
- A briefing that shows someone's unfinished draft marks and counts that draft's open paragraphs. Two paragraphs in the same wording count as two.

### Wordings and pasts
- How long each wording has stood is read from the notes at each sign-in and takeover. A past is read each time that it's opened.
- Spaces needn't be retyped for a shift to count as confirming. Text of unknown age never counts, and nor does a paragraph that's left closed. An operator's count goes under their name as it was spelled in the first of those shifts.
- A copy that's put in another section is listed in its past as "Copied from", and not as a move.
- A closed paragraph's past has the words and the section that it was closed with. A paragraph with no words has no wording and no "Worded" line, and its past is what the filed notes say of it.
- `b` brings a wording back with the spaces that it was last filed with. Two `b`s don't bring back what was typed or confirmed in this shift, which takes `u`. A paragraph that a restart left empty gets its last filed wording.

### Lost notes
- An older note that's missing or damaged only brings a warning, at sign-in and in any briefing that needs it. Someone with no known shift is warned of any such note, since it may be theirs. They're told "You have no earlier shift" only if every note could be read when the program started, and still can. Otherwise it's "No earlier shift was found".
- A note that follows lost ones is compared with the nearest one before them that can be read. Whatever first shows in it is put down to all the shifts that may have made it, and to no operator. That goes for a past, where that note doesn't count as confirming the new wording, and for a briefing's count, its list of each shift's changes and its removals, which are "by someone" unless that note itself lists them. If the note that a briefing starts from is lost, those shifts go back to shift 1.
- The sign-in screen names a file that was put back until the next note is filed or the program ends.
- If a note removed a paragraph that a lost one had reworded, both wordings are listed.

### Small windows
- In any window from 40 columns by 10 rows up, the draft gets at least three rows. The other parts of its screen give up rows in this order, and only until it has them: the color key, the help, the lines about who wrote the paragraph, the rule above them, the title and the warnings. Each warning keeps its first row, and the question of why a paragraph is closed always stays.
