# Reviews

## 2027-01-08, at 4defaf6

**Tried,** mostly on the page in Chromium: splitting around every kind of "not" that I could think of, and with corrections, removals, setting apart, Undo and reloads. Also double clicks, keys behind dialogs, two tabs, a phone's width, backups that were cut short, altered or had no splits field, odd CSV files, 1,000 letters, and a letter with 2,000 passages to split. I found no lost data, no panic and no removed words left behind. The slowest step was 4 s, to open Shared wording with 1,000 letters that were alike in pairs.

### Bugs, worst first

**1. A split on a "not" sentence gives a doubter the opposite label, and marks the letter read.**
- Input: Ada and Ben each write "Mill Street needs cycle lanes.", labelled as supporting Lanes. Di and Eve each write "I am not convinced.", labelled as objecting. Cy writes "I am not convinced Mill Street needs cycle lanes." Select Di's sentence, and press **Split 1 passage**.
- Right: Cy's passage is left whole, there are two supporters, and Cy has 1 own to read. SPEC.md says that an inserted "not" stops a label. With Ada's sentence selected, the page itself refuses this very split, for "a “not” that may belong to both pieces".
- Seen: three supporters and three objectors, with Cy on both sides by campaign text only. His letter is Read though nobody has opened it, and the report is no longer provisional. "I am not sure I support the lanes." does the same. README.md's rule that a capital is enough allows this, but the spec doesn't.

**2. After "Dept." or "etc.", a "not" is cut off in the middle of its sentence, so objectors count as supporters.**
- Input: Ada and Ben each write "Remove the parking.", labelled as supporting Removal. Fifty others write "Do not let the Highways Dept. remove the parking." Press **Split 50 passages**.
- Right: none is offered, and there are two supporters. The spec's "not" stops the label, and README.md says that a common abbreviation won't do as a sentence's end.
- Seen: 52 supporters, all by campaign text, with no warning. The page also splits "Do not let the council, TfL etc. remove the parking." and "Please don't (why would you?) remove the parking."
- Two forms count as supporters with no split at all: "do not let the govt. remove the parking.", and "Do not let the Highways Dept." with "Remove the parking." on the next line. README.md says that the cutting doesn't cut at a common abbreviation.

**3. A split outlasts the correction that shows it to be wrong.**
- Input: Ada and Ben as in 2. Cy's letter has a stray stop: "Do not let them. remove the parking." Split it, and then correct it to "Do not let them remove the parking."
- Right: it's whole, and there are two supporters. README.md's rule that must always hold lets a split cut a "not" off only where its sentence seems to end. The same text in a new letter is left whole for its "not".
- Seen: it's still "Do not let them" and "remove the parking.", and there are three supporters, after a reload too. **Put it together again** is still offered, but nothing says that it's needed.

**4. A corrected passage can't be split again if its piece had been set apart.**
- Input: Ada and Ben each write "I support the lanes on Mill St.", and Cy writes "I support the lanes on Mill St. My son rieds there." Split it, set Cy's first piece apart, and correct "rieds" to "rides".
- Right: the passage is whole and "then offered again", as README.md says. Or else she can take back the setting apart.
- Seen: it's left whole as "in a letter where this wording is set apart…", though Cy's letter shows nothing set apart, and has no button to share it again. After a reload, Undo can't help.

### For the owner to decide

README.md gives the rule behind each of these. I tried them all, and each can make a count wrong.

- **A split can reverse a sentence that has no "not".** "I oppose the plan to remove the parking." takes the label of "Remove the parking.", "I support the lanes being scrapped." that of "I support the lanes.", and "I object to the delay, so build the lanes now." that of "I object." The ticket's rule allows it, and the rest waits to be read. But the offer gives only a number, so she can't see what she's splitting. Should it list the passages, or leave whole those with no stop or line break at the join?
- **A "not" in a neighbouring sentence stops nothing.** Both "Please do NOT! Remove the parking." and, once split, "I support the lanes on Mill St. NEVER!" count as the campaign's supporters. So does an item under "I oppose:", or under "I do not want these. They are:". Is it enough that the neighbour waits to be read?
- **The sender's line alone decides who is one person.** Two John Smiths count once, and so do all who write as "Anonymous <forms@city.example>", as a web form might send them. Someone who writes twice as "Anonymous, Mill Street" counts twice. Is joining and parting by hand enough?
- **A dropped comma makes an original remark.** "Well I agree." misses the label of "Well, I agree.", and counts as its writer's own. Should commas be ignored?
