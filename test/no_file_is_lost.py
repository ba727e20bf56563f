#!/usr/bin/env -S python3 -B
"""Every file that's chosen is added, is named as left out, or still waits in the dialog, unless
it's taken out. This draws sessions in which the officer goes on working while files are read."""
import random
from support.chromium import open_tab

# Each kind of file has its extension, its contents, and whether there's a letter in it.
KINDS = [
    ("txt", b"From: NAME\nI object.", True),
    ("txt", b"I object, says NAME.", True),
    ("csv", b"Name,Text\nNAME,I object.", True),
    ("csv", b"Name,Age\nNAME,40", False),
    ("csv", b"Name,Text\n", False),
    ("csv", b'Name,Text\nNAME,"I object.', False),
    ("csv", b"", False),
    ("txt", b"", False),
    ("txt", b"Date: 3 May\n---\n", False),
    ("txt", b"\xff\xd8", False),
]

STEPS = ["choose", "choose", "read", "read", "add", "enter", "escape", "close", "take out"]


def open_dialog(tab):
    if not tab.has("dialog[open]"):
        tab.click('.pitch .primary, [aria-label="Add letters"]')
        tab.wait_for("Choose files")


def notices(tab):
    return tab.run("[...document.querySelectorAll('dialog .alert, [data-kind]')]"
                   ".map(it => it.textContent).filter(it => !it.includes('Choose which')).join()")


def follow(tab, draw):
    chosen, told, done = {}, "", []
    tab.start_afresh()
    for step in draw.choices(STEPS, k=14):
        done.append(step)
        if step != "read":
            open_dialog(tab)
        told += notices(tab)
        if step == "choose":
            files = {}
            for extension, contents, has_letter in draw.choices(KINDS, [4] * 3 + [1] * 7, k=3):
                name = f"file{len(done):02}{len(files)}"
                files[f"{name}.{extension}"] = contents.replace(b"NAME", name.encode())
                chosen[name] = has_letter
            tab.choose(files)
            tab.until(tab.is_read_held, "a file being read")
        elif step == "read":
            for _ in range(draw.randint(1, 4)):
                tab.finish_a_read()
        elif step == "add":
            tab.click("dialog .primary")
        elif step == "enter":
            tab.run("(document.querySelector('dialog [type=radio]') ?? document.querySelector('textarea')).focus()")
            tab.press("Enter")
        elif step == "escape":
            tab.press("Escape")
        elif step == "close":
            tab.click("dialog footer [type=button]")
        elif tab.has("dialog .files .small"):
            del chosen[tab.run("document.querySelector('dialog .files .small').textContent").split(".")[0]]
            tab.click("dialog .files .small")
        tab.settle()

    while tab.is_read_held():
        tab.finish_a_read()
    open_dialog(tab)
    waiting = tab.run("document.querySelector('dialog .files').textContent")
    added = tab.run("Object.values(localStorage).join()")
    told += notices(tab)
    for name, has_letter in chosen.items():
        assert name in waiting or name in (added if has_letter else told), f"{name} was lost by {done}"


with open_tab() as tab:
    for seed in range(30):
        follow(tab, random.Random(seed))
