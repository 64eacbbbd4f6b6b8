# Reviews

## 7 January 2027, after `b` was added
I drove the built program on a terminal, and aged its notes by changing their dates.

- **`b`:** once, twice, undone, after a rewrite or a restart, on copies, on two paragraphs in one wording, and across lost notes.
- **Text and keys:** control, wide, combining and invisible characters, marked and unmarked pastes, Alt and a quick Esc, screens down to one cell, and 32,000 random keys with restarts, takeovers and dropped sections. Nothing panicked.
- **Files:** cut short, linked, and deleted or replaced while in use. Also two windows, signals, a closed terminal, a clock put back and a huge limit.
- **Size:** ten years of notes, where a briefing, a past and `b` each take under a second. Rewriting a 300 KB paragraph and reviewing it takes 3 s. At 1.2 MB it takes over 40 s, but no handover is that long.

### Bugs, worst first
All three need a file to be lost, replaced or unwritable. I found none with a sound folder.

**1. A shift's draft is lost without warning if its file is replaced or deleted while it's open.**
- Input: Cy starts shift 3, adds "Leak at flange 3" and presses Esc. A second later, `draft.json` is deleted, or a backup from before his shift is copied over it. He waits three seconds, changes nothing more, presses `q` and starts the program again.
- Right: his draft is there, or he's told that it isn't saved and it's printed. It was on his screen when he quit. README.md says "The draft is saved twice a second, so you can quit and carry on later".
- Seen: there's no warning, and it exits with 0. At the next start no shift is under way, and "Leak at flange 3" is gone.
- Likewise, if the whole folder is swapped for a copy while it's open, a second window can open it, which NOTES.md rules out. Each window added a paragraph and quit with 0, and one of the two was lost.

**2. Across a lost note, `b` gives a paragraph another paragraph's old words.**
- Input: Ann signs shift 1 with "Gas leak at flange 3" in Safety. Bob rewrites it as "Nothing to report" and signs. Cy adds "Pump A is stopped" in Equipment and signs shift 3. Di rewrites that as "Nothing to report" and signs. Shift 3's file is deleted. Ed presses `b` on the Equipment paragraph.
- Right: nothing changes, and the screen says why, since its only earlier wording was in the lost note. Rule 13 says that `b` only gives a wording from a paragraph's own past, and this one wasn't added in a wording that the note before had. NOTES.md does compare notes across a gap, but makes no exception to rule 13 for that.
- Seen: it reads "Gas leak at flange 3", "written by Ann", with no warning on the draft. Ed can sign it without confirming it. Before `b`, its past says "Copied from Safety to Equipment in shift 3 or 4", which never happened.

**3. A draft that can't be saved is printed without its closed paragraphs and their reasons.**
- Input: once Cy's shift has begun, make `draft.json` unwritable, as by putting a folder in its place. He adds "Gas smell at jetty" and closes it with "nothing found", closes the carried "Valve 7 is locked shut" with "lock removed", and presses `q`.
- Right: both are printed with their reasons. NOTES.md says that the draft is printed, that print is the only copy, and by rule 5 the next reader must see them.
- Seen: it says "the draft couldn't be saved, so it's printed above", but prints only the open paragraphs. The gas smell and both reasons are nowhere.

### For the owner to decide
README.md or NOTES.md allows each of these. I saw each, and each could hurt someone.

1. **Should `b` make you confirm the words?** "Pump A is running" comes back as Ann's, 16 hours old, and can be signed unconfirmed, though Bob has since said that the pump was stopped.
2. **Should a stock phrase inherit a past?** Safety went from "Gas leak at flange 3" to "Nothing to report". Type "Nothing to report" in General and press `b`, and it reads "Gas leak at flange 3". So does a `y` `p` copy of Equipment's "Nothing to report", whose original never said that.
3. **Should `b` say when it passes over a lost note?** With Bob's note deleted, it goes back to Ann's words and says nothing.
4. **Should a copy keep its past after `b`?** A second `b` says "no previous wording was found".
5. **Should Alt-Up end the typing?** It does, and typing " back" after it ran `b` and `a`, and left a new paragraph, "ck". The other way round, Esc and `b` at one instant don't end it, so `c` and `s` gave "Pump A is on testcs".
6. **Should an accent's encoding count as a change of words?** "Kårstø" was pasted with its ring as a separate character. Retyping it dropped "unchanged 21d", and the review listed a change between two lines that look the same. Rule 11 could be read to forbid that. A paragraph of one zero-width space can also be signed, and looks empty.
7. **Should tabs and line feeds count as spaces while typing?** From a terminal that doesn't mark its pastes, "Tank", "2" and "81" with tabs between became "Tank281", as newly written.
8. **Should a clock that's put back always warn?** Put back seven hours, eight hours after the last note, it showed a 16-hour-old safety statement as "9h", with no warning.

## 7 January 2027, a second look
The program is the same, so the bugs and questions above still stand. I drove it on a terminal, where that review hadn't looked.

- **Text:** pasted spreadsheet cells, closing reasons, spellings of a name, paragraphs taller than the screen, and terminals with 16 colors or none.
- **Settings:** a `sections.json` that's empty, missing or has odd names and limits, a limit that's changed and changed back, and time zones.
- **Files:** README.md's steps for a lost note, a folder inside another, a second window through a link, and piped input and output. Forty kills at the moment of signing lost nothing.
- **Size:** ten years of fuller notes, with 60 paragraphs of 110 characters. An everyday briefing, a past and `b` each take under 2 s. A briefing for someone who was away for all ten years takes 2.6 to 4.6 s, so README.md's three seconds depend on the size of the notes.

### Bugs, worst first
Only the first needs a file to be lost.

**1. Restoring a lost note from a backup throws away the draft that was begun meanwhile, without warning.**
- Input: Bob signs shift 2, and Cy begins shift 3 and quits. Shift 2's file is lost, so `draft.json` is moved out, as README.md says. Cy begins again, now as shift 2, adds "Leak at flange 3" and quits. A backup of Bob's note then turns up and is copied in. Cy starts the program and signs in.
- Right: Cy's words are kept, or the program stops and names the two files that clash. They're the only copy, and README.md says that "you can quit and carry on later".
- Seen: there's no warning, and no shift is under way. Cy gets a fresh shift 3, and "Leak at flange 3" is then in no file.

**2. A pasted line break or tab can vanish, so that two readings become one number.**
- Input: on a terminal that marks its pastes, type "Tank levels: " and paste two spreadsheet cells in turn, "64" and "81", each ending in a line break. In another paragraph, type "Tank 2", paste just a tab, and type "81".
- Right: "Tank levels: 64 81" and "Tank 2 81". NOTES.md says "A tab, a no-break space or a line break that's pasted becomes a plain space."
- Seen: "Tank levels: 6481" and "Tank 281", on the draft and in the next briefing. The first had to be confirmed, like any paste, and the second didn't.

**3. A crash loses all of a closing reason that's being typed.**
- Input: press `x` on a paragraph and type "detector replaced and tested by the instrument crew". Wait three seconds without pressing Enter, kill the program, start it and sign in again.
- Right: the reason can still be had. By rule 7, a crash loses no more than the last moment of typing, and no exception is made for a reason.
- Seen: the paragraph is open, and the reason is neither on the screen nor in any file.

**4. A name with a dotless ı doesn't match its own capitals, so its owner misses a removal.**
- Input: Yılmaz signs shift 1 with "Gas detector GD-4 is inhibited". Bob closes that with "back in service" and signs. Cy signs shift 3. Sign in as "YILMAZ".
- Right: the briefing starts from shift 1 and lists Bob's removal, as it does for "yılmaz". NOTES.md says "Names match whatever their case", and rule 6 applies.
- Seen: "You have no earlier shift under this name" and "Cy made 0 changes in shift 3". The removal isn't listed.

**5. A limit that's changed and changed back marks an untouched paragraph CHANGED BACK.**
- Input: Ann signs shift 1 with a paragraph in Safety. Safety's limit is set to 30 hours for Bob's shift, and back to 24 for Cy's. Both sign without touching the paragraph, and Ann signs in.
- Right: it has no such mark. NOTES.md says "CHANGED BACK marks only one whose words or section changed and changed back", and this one kept its words and never left Safety.
- Seen: "CHANGED BACK Gas detector GD-4 is inhibited". The lists at the end do say that it was the limit.

**6. A paragraph's oldest and newest parts are swapped if two shifts wrote them in one minute.**
- Input: within one minute, Ann adds "Pump A is running" and signs, and Bob begins shift 2 and types "Now " at its start.
- Right: the oldest part is Ann's, since shift 1 came first.
- Seen: "Oldest part: written by Bob in shift 2" and "Newest part: written by Ann in shift 1".

### For the owner to decide
Nothing rules these out. I saw each, and each could hurt someone.

1. **Should the draft scroll within a tall paragraph?** At 80 by 24, a selected paragraph shows only its first 14 rows, about 950 characters, and ↓ leaves it. So `c` confirms words that aren't on the screen. In one of 400 words, no arrow or page key showed words 155 to 275. It takes `e` to see them.
2. **Should a missing `sections.json` bring back the first limits?** Safety's limit was 6 hours, and the file was gone. It was written again with 24, and an 8-hour-old statement that the briefing had marked `!` was signed unconfirmed. The new limit was listed as a change, but nothing said that the file had been lost.
3. **Should a name that's nearly known bring a question?** "O’Neil" with a curly apostrophe isn't "O'Neil". He's told that he has no earlier shift, and isn't shown what was removed before the last one.
4. **Should ages differ more on a 16-color terminal?** There, "2-6 days" and "a week+" are the same gray, and only italics tell them apart.
