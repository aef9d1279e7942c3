#!/usr/bin/env python3
"""Loads the built site in two tabs at once. A page test can only load one after the other."""
import os, sys, threading, time

sys.dont_write_bytecode = True
from lib.chromium import Files, load, open_tabs, until

ROUNDS = int(os.environ.get("ROUNDS", 12))
MOVED = "document.body.innerText.includes('The game has moved')"
FIGURES = "[...document.querySelectorAll('.purse, .lessons h2')].map(it => it.textContent)"
WITH_SHED = ["£200", "Lessons 1 of 8"]

# This holds a tab up just after it has read the game, until the script lets it go on.
STALL_AFTER_READING = """
    const getItem = Storage.prototype.getItem
    Storage.prototype.getItem = function (key) {
      const text = getItem.call(this, key)
      if (key == 'game') {
        Storage.prototype.getItem = getItem
        const request = new XMLHttpRequest()
        request.open('POST', '/stall', false)
        request.send()
      }
      return text
    }"""
has_stalled, may_go_on = threading.Event(), threading.Event()


class StallingFiles(Files):
    def do_POST(self):
        has_stalled.set()
        may_go_on.wait(60)
        self.send_response(204)
        self.end_headers()


def build_shed(tab):
    tab.click("Marlow")
    tab.click("Build a wheel-changing shed")
    until("the shed is built", lambda: tab.ask(FIGURES) == WITH_SHED)


def keeper_and_other(tabs):
    until("a tab says that the game has moved", lambda: any(tab.ask(MOVED) for tab in tabs))
    time.sleep(0.2)
    keepers = [tab for tab in tabs if not tab.ask(MOVED)]
    assert len(keepers) == 1, "both tabs stopped"
    return keepers[0], next(tab for tab in tabs if tab not in keepers)


def open_new_game(tab):
    load(tab)
    for label in ["Pause", "Start again from 1846", "Start again"]:
        tab.click(label)


def expect_shed_is_kept(keeper, other):
    until("the tab that has the game has the shed", lambda: keeper.ask(FIGURES) == WITH_SHED)
    keeper.click("Pause")
    load(other)
    assert other.ask(FIGURES) == WITH_SHED, other.ask(FIGURES)


def reloaded_together(*tabs):
    open_new_game(tabs[0])
    for _ in range(ROUNDS):
        load(*tabs)
        keeper, other = keeper_and_other(tabs)
    build_shed(keeper)
    expect_shed_is_kept(keeper, other)


def played_while_the_other_loads(quick, slow, is_first_visit=False):
    def play():
        until("the slow tab has read the game", has_stalled.is_set)
        if is_first_visit:
            open_new_game(quick)
        build_shed(quick)
        time.sleep(0.5)
        may_go_on.set()

    has_stalled.clear()
    may_go_on.clear()
    if not is_first_visit:
        open_new_game(quick)
    slow.call("Page.addScriptToEvaluateOnNewDocument", source=STALL_AFTER_READING)
    load(slow, meanwhile=play)
    expect_shed_is_kept(*keeper_and_other([quick, slow]))


def first_visits_while_the_other_loads(quick, slow):
    played_while_the_other_loads(quick, slow, is_first_visit=True)


for case in [reloaded_together, played_while_the_other_loads, first_visits_while_the_other_loads]:
    print(case.__name__, flush=True)
    with open_tabs(2, StallingFiles) as tabs:
        case(*tabs)
