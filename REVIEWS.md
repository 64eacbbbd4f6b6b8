# Reviews

## 7 January 2027, after `b` was added
I drove the built program on a terminal, and aged its notes by changing their dates.

- **`b`:** once, twice, undone, after a rewrite or a restart, on copies, on two paragraphs in one wording, and across lost notes.
- **Text and keys:** control, wide, combining and invisible characters, marked and unmarked pastes, Alt and a quick Esc, screens down to one cell, and 32,000 random keys with restarts, takeovers and dropped sections. Nothing panicked.
- **Files:** cut short, linked, and deleted or replaced while in use. Also two windows, signals, a closed terminal, a clock put back and a huge limit.
- **Size:** ten years of notes, where a briefing, a past and `b` each take under a second. Rewriting a 300 KB paragraph and reviewing it takes 3 s. At 1.2 MB it takes over 40 s, but no handover is that long.

### Bugs, worst first
All three need a file to be lost, replaced or unwritable. I found none with a sound folder.

**1. A shift's draft is lost without warning if its file is replaced or deleted while it's open.**
- Input: Cy starts shift 3, adds "Leak at flange 3" and presses Esc. A second later, `draft.json` is deleted, or a backup from before his shift is copied over it. He waits three seconds, changes nothing more, presses `q` and starts the program again.
- Right: his draft is there, or he's told that it isn't saved and it's printed. It was on his screen when he quit. README.md says "The draft is saved twice a second, so you can quit and carry on later".
- Seen: there's no warning, and it exits with 0. At the next start no shift is under way, and "Leak at flange 3" is gone.
- Likewise, if the whole folder is swapped for a copy while it's open, a second window can open it, which NOTES.md rules out. Each window added a paragraph and quit with 0, and one of the two was lost.

**2. Across a lost note, `b` gives a paragraph another paragraph's old words.**
- Input: Ann signs shift 1 with "Gas leak at flange 3" in Safety. Bob rewrites it as "Nothing to report" and signs. Cy adds "Pump A is stopped" in Equipment and signs shift 3. Di rewrites that as "Nothing to report" and signs. Shift 3's file is deleted. Ed presses `b` on the Equipment paragraph.
- Right: nothing changes, and the screen says why, since its only earlier wording was in the lost note. Rule 13 says that `b` only gives a wording from a paragraph's own past, and this one wasn't added in a wording that the note before had. NOTES.md does compare notes across a gap, but makes no exception to rule 13 for that.
- Seen: it reads "Gas leak at flange 3", "written by Ann", with no warning on the draft. Ed can sign it without confirming it. Before `b`, its past says "Copied from Safety to Equipment in shift 3 or 4", which never happened.

**3. A draft that can't be saved is printed without its closed paragraphs and their reasons.**
- Input: once Cy's shift has begun, make `draft.json` unwritable, as by putting a folder in its place. He adds "Gas smell at jetty" and closes it with "nothing found", closes the carried "Valve 7 is locked shut" with "lock removed", and presses `q`.
- Right: both are printed with their reasons. NOTES.md says that the draft is printed, that print is the only copy, and by rule 5 the next reader must see them.
- Seen: it says "the draft couldn't be saved, so it's printed above", but prints only the open paragraphs. The gas smell and both reasons are nowhere.

### For the owner to decide
README.md or NOTES.md allows each of these. I saw each, and each could hurt someone.

1. **Should `b` make you confirm the words?** "Pump A is running" comes back as Ann's, 16 hours old, and can be signed unconfirmed, though Bob has since said that the pump was stopped.
2. **Should a stock phrase inherit a past?** Safety went from "Gas leak at flange 3" to "Nothing to report". Type "Nothing to report" in General and press `b`, and it reads "Gas leak at flange 3". So does a `y` `p` copy of Equipment's "Nothing to report", whose original never said that.
3. **Should `b` say when it passes over a lost note?** With Bob's note deleted, it goes back to Ann's words and says nothing.
4. **Should a copy keep its past after `b`?** A second `b` says "no previous wording was found".
5. **Should Alt-Up end the typing?** It does, and typing " back" after it ran `b` and `a`, and left a new paragraph, "ck". The other way round, Esc and `b` at one instant don't end it, so `c` and `s` gave "Pump A is on testcs".
6. **Should an accent's encoding count as a change of words?** "Kårstø" was pasted with its ring as a separate character. Retyping it dropped "unchanged 21d", and the review listed a change between two lines that look the same. Rule 11 could be read to forbid that. A paragraph of one zero-width space can also be signed, and looks empty.
7. **Should tabs and line feeds count as spaces while typing?** From a terminal that doesn't mark its pastes, "Tank", "2" and "81" with tabs between became "Tank281", as newly written.
8. **Should a clock that's put back always warn?** Put back seven hours, eight hours after the last note, it showed a 16-hour-old safety statement as "9h", with no warning.
