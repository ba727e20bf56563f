#!/usr/bin/env -S python3 -B
"""400 text files all arrive, whatever is pressed while they're being read."""
from support.chromium import open_tab

TEXT = "I support the new cycle lanes along the whole length of Mill Street. " * 23
FILES = {f"{n}.txt": f"From: Resident {n}\n{TEXT}I live at number {n}.".encode() for n in range(400)}


def begin_reading(tab):
    tab.start_afresh()
    tab.click(".pitch .primary")
    tab.wait_for("Choose files")
    tab.choose(FILES)
    tab.allow_reads(239)
    tab.until(tab.is_read_held, "the 240th file being read")


def add_all(tab):
    tab.wait_for("Add 400 letters")
    tab.until(lambda: "Reading files" not in tab.screen(), "the reading end")
    tab.click("dialog .primary")
    tab.wait_for("0 of 400 letters read")


with open_tab() as tab:
    begin_reading(tab)
    tab.run("document.querySelector('dialog [type=radio]').focus()")
    tab.click("dialog .primary")
    tab.press("Enter")
    assert "letters read" not in tab.screen(), "letters were added while files were being read"
    assert "Reading files" in tab.screen() and tab.has("dialog .primary:disabled")
    tab.allow_reads(161)
    add_all(tab)

    begin_reading(tab)
    tab.press("Escape")
    tab.until(lambda: not tab.has("dialog[open]"), "the dialog close")
    assert "Reading files" in tab.screen()
    tab.allow_reads(61)
    tab.until(tab.is_read_held, "the reading go on")
    tab.click(".pitch .primary")
    tab.allow_reads(100)
    add_all(tab)
