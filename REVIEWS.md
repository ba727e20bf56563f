# Reviews

Since these, the first review's bug 1 and the splits in its bug 2 have been mended, and so have the second's bugs 1, 2 and 4. A split now needs a stop or a line break. The other bugs and questions stay as limits, which README.md lists.

## 2027-01-08, at 4defaf6

**Tried,** mostly on the page in Chromium: splitting around every kind of "not" that I could think of, and with corrections, removals, setting apart, Undo and reloads. Also double clicks, keys behind dialogs, two tabs, a phone's width, backups that were cut short, altered or had no splits field, odd CSV files, 1,000 letters, and a letter with 2,000 passages to split. I found no lost data, no panic and no removed words left behind. The slowest step was 4 s, to open Shared wording with 1,000 letters that were alike in pairs.

### Bugs, worst first

**1. A split on a "not" sentence gives a doubter the opposite label, and marks the letter read.**
- Input: Ada and Ben each write "Mill Street needs cycle lanes.", labelled as supporting Lanes. Di and Eve each write "I am not convinced.", labelled as objecting. Cy writes "I am not convinced Mill Street needs cycle lanes." Select Di's sentence, and press **Split 1 passage**.
- Right: Cy's passage is left whole, there are two supporters, and Cy has 1 own to read. SPEC.md says that an inserted "not" stops a label. With Ada's sentence selected, the page itself refuses this very split, for "a “not” that may belong to both pieces".
- Seen: three supporters and three objectors, with Cy on both sides by campaign text only. His letter is Read though nobody has opened it, and the report is no longer provisional. "I am not sure I support the lanes." does the same. README.md's rule that a capital is enough allows this, but the spec doesn't.

**2. After "Dept." or "etc.", a "not" is cut off in the middle of its sentence, so objectors count as supporters.**
- Input: Ada and Ben each write "Remove the parking.", labelled as supporting Removal. Fifty others write "Do not let the Highways Dept. remove the parking." Press **Split 50 passages**.
- Right: none is offered, and there are two supporters. The spec's "not" stops the label, and README.md says that a common abbreviation won't do as a sentence's end.
- Seen: 52 supporters, all by campaign text, with no warning. The page also splits "Do not let the council, TfL etc. remove the parking." and "Please don't (why would you?) remove the parking."
- Two forms count as supporters with no split at all: "do not let the govt. remove the parking.", and "Do not let the Highways Dept." with "Remove the parking." on the next line. README.md says that the cutting doesn't cut at a common abbreviation.

**3. A split outlasts the correction that shows it to be wrong.**
- Input: Ada and Ben as in 2. Cy's letter has a stray stop: "Do not let them. remove the parking." Split it, and then correct it to "Do not let them remove the parking."
- Right: it's whole, and there are two supporters. README.md's rule that must always hold lets a split cut a "not" off only where its sentence seems to end. The same text in a new letter is left whole for its "not".
- Seen: it's still "Do not let them" and "remove the parking.", and there are three supporters, after a reload too. **Put it together again** is still offered, but nothing says that it's needed.

**4. A corrected passage can't be split again if its piece had been set apart.**
- Input: Ada and Ben each write "I support the lanes on Mill St.", and Cy writes "I support the lanes on Mill St. My son rieds there." Split it, set Cy's first piece apart, and correct "rieds" to "rides".
- Right: the passage is whole and "then offered again", as README.md says. Or else she can take back the setting apart.
- Seen: it's left whole as "in a letter where this wording is set apart…", though Cy's letter shows nothing set apart, and has no button to share it again. After a reload, Undo can't help.

### For the owner to decide

README.md gives the rule behind each of these. I tried them all, and each can make a count wrong.

- **A split can reverse a sentence that has no "not".** "I oppose the plan to remove the parking." takes the label of "Remove the parking.", "I support the lanes being scrapped." that of "I support the lanes.", and "I object to the delay, so build the lanes now." that of "I object." The ticket's rule allows it, and the rest waits to be read. But the offer gives only a number, so she can't see what she's splitting. Should it list the passages, or leave whole those with no stop or line break at the join?
- **A "not" in a neighbouring sentence stops nothing.** Both "Please do NOT! Remove the parking." and, once split, "I support the lanes on Mill St. NEVER!" count as the campaign's supporters. So does an item under "I oppose:", or under "I do not want these. They are:". Is it enough that the neighbour waits to be read?
- **The sender's line alone decides who is one person.** Two John Smiths count once, and so do all who write as "Anonymous <forms@city.example>", as a web form might send them. Someone who writes twice as "Anonymous, Mill Street" counts twice. Is joining and parting by hand enough?
- **A dropped comma makes an original remark.** "Well I agree." misses the label of "Well, I agree.", and counts as its writer's own. Should commas be ignored?

## 2027-01-08, a second look, at ccd0990

The code is the same as above, so those bugs still stand. I left splitting alone.

**Tried,** on the released page in Chromium: lists and their lead-ins, hundreds of text files at once, emails' headers, invisible characters, CSV columns, petitions, setting apart, contact details, joining and parting, renaming issues, and starting over. The two CSV downloads and the print layout were right. With 4,000 letters the storage was full, the page said so, and its backup opened with all of them.

In these, " / " is a line break, and " // " is a blank line.

### Bugs, worst first

**1. "I want:" after a list of "I do not want:" is read as a "not" too, so an opponent takes the campaign's labels and is marked read.**
- Input: Ada and Ben each write "I do not want: / - Speed bumps. / I want: / - Cycle lanes." Cy writes "I do not want: / - Cycle lanes. / I want: / - Speed bumps." In Ada's letter, label the bumps as objecting to Bumps, the lanes as supporting Lanes, and both lead-ins as raising no issue.
- Right: Lanes has two supporters, Bumps has two objectors, and Cy has 2 own to read. SPEC.md says that a "not" stops a label, and Cy's lanes are under one where Ada's aren't. The page gives this answer if all three have a blank line before "I want:".
- Seen: three supporters of Lanes and three objectors to Bumps, the opposite of what Cy wrote on both. His letter is Read with no own words, and the report isn't provisional. It happens even with the blank line if the lead-ins are numbered, as "1. I do not want:" and "2. I want:".
- The campaign needs only one list. If it's "I do not want: / - Speed bumps.", then "I do not want: / - More traffic. // but I do want: / - Speed bumps." counts as objecting to Bumps.

**2. Pressing Add while files are still being read drops the rest of them, with no warning.**
- Input: choose 400 text files, each with one letter of about 1.6 KB, and press **Add** two seconds later.
- Right: all 400 are added, or Add waits, or the page names the files that it left out. README.md says that the preview names what will be left out.
- Seen: "Added 239 letters.", and the other 161 never arrive, nor are they in the dialog when it's opened again. Only the rising numbers showed that it was still reading. With 1,000 files and five seconds, 530 were dropped. Reading 1,000 takes 20 s, or 38 s with no From lines, so there's plenty of time to press it.
- Escape does the same: the dialog comes back with "Add 234 letters", and stays there.

**3. An inserted "not" doesn't reach the later items of some ordinary lists.**
- Input: Ada and Ben each write "I want: // A. More trees. // B. Cycle lanes.", and the last item is labelled as supporting Lanes. Cy writes the same, with "I do not want:".
- Right: two supporters, as when the items are "1." and "2.". SPEC.md says that an inserted "not" stops a label, and README.md that it stops a list that it leads into.
- Seen: three supporters, all by campaign text. Cy's lead-in waits to be read, but his lanes are labelled already. The same happens with "○" or "➢" for bullets, and with "I do not want: 1. More trees. 2. Cycle lanes." on one line.

**4. Reading a list's item separately also erases the label on the rival campaign's opposite item.**
- Input: Ada and Ben each write "I want: / - Cycle lanes.", labelled as supporting Lanes. Fifty others write "I do not want: / - Cycle lanes.", labelled as objecting. Select Ada's item, which is "Shared by 2 respondents", and press **Read it separately in every letter**.
- Right: those two copies wait to be read, and there are still 50 objectors. README.md says that the fifty aren't copies of hers.
- Seen: no objectors, and all 52 letters have own words to read. **Share it again** doesn't bring the label back, though Undo does.

### For the owner to decide

I tried each of these. All but the last two follow from rules in README.md.

- **A CSV's questions are ignored.** With the columns "What do you want?" and "What do you not want?" both as text, "Cycle lanes." is one passage under either. Someone who doesn't want them counts as a supporter and is marked read, and the letter doesn't show the questions. Should answers match only within their column?
- **A list's "not"s are only counted.** The item under "I do not want:" takes the label of the one under "I can't cross safely, so I want:". And a "Page 2" between blank lines ends a list, so the items after it lose their "not". Is it enough that the lead-in waits to be read?
- **A "To:" line can take a writer's words with it, and nothing says so.** "To: whom it may concern, I do not / support the lanes." is stored as "support the lanes." All of "To: Highways. I object to the lanes on Mill St." is dropped. Should the preview show the dropped lines?
- **"Mill St." doesn't end a remark.** So "P.S. I object to the lanes on Mill St." starts ticked as contact details, where "P.S. I object to the lanes." doesn't. Should a P.S. always start unticked?
- **A group's slogan passes for its signature.** From "Keep Mill Street Open <info@example.org>", a closing "Keep Mill Street open!" can't be labelled, so the group isn't counted and its letter is Read. Should a signature that others share be reviewed?
- **A stop inside a sentence is ignored.** "No! parking should stay." takes the label of "No parking should stay.", and is marked read. Should only a last stop be ignored?
- **A CSV with two columns headed "Comments" is refused,** with only "can't be read at line 1". Forms often have one after each question. Should it open, or say why it can't?
- **One long petition slows the whole page.** With 1,000 signers as "Name: / Ada Obi / Address: / 4 Elm Row" and no full stops, a reload took 5 s, and correcting another letter 11 s. With each name on its heading's line, both took under a second. Do petitions matter?
