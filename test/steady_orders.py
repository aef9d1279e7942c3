#!/usr/bin/env python3
"""Watches every town's and line's card while the game runs, and fails if an order moves or goes.

A page test takes too long over each measurement for this, so the page's frames are run by hand.
"""
import json, os, random, sys
from concurrent.futures import ThreadPoolExecutor

sys.dont_write_bytecode = True
from lib.chromium import load, open_tabs

# Each size of window gets a game of its own. SEED draws others.
SIZES = [(1366, 768), (320, 568), (1366, 1120)]
SEED = int(os.environ.get("SEED", 0))

HELPERS = """
    let waiting = [], now = 0
    window.requestAnimationFrame = callback => waiting.push(callback)
    const setItem = Storage.prototype.setItem
    let isFull = false
    Storage.prototype.setItem = function (key, text) {
      if (isFull) throw new DOMException('', 'QuotaExceededError')
      setItem.call(this, key, text)
    }

    const all = selector => [...document.querySelectorAll(selector)]
    const nameOf = button => button.ariaLabel ?? button.textContent
    const settle = () => scheduler.postTask(() => {}, { priority: 'background' })

    async function press(selector, name) {
      all(selector).find(button => nameOf(button) == name).click()
      await settle()
    }

    async function frame() {
      now += 250
      for (const callback of waiting.splice(0)) callback(now)
      await settle()
    }

    async function choose([town, other]) {
      await press('.name', town)
      if (other) await press('.lines button', other)
    }

    async function cards() {
      const found = []
      for (const town of all('.name').map(nameOf)) {
        await choose([town])
        found.push([town], ...all('.lines button').map(it => [town, nameOf(it)]))
      }
      return found.filter(([town, other]) => !other || town < other)
    }

    // Each step is a card, which of its orders to give, and the frames to wait afterward.
    async function play(steps) {
      await press('button', 'Fast')
      for (const [card, pick, frames] of steps) {
        await choose(card)
        const orders = all('.offer:enabled')
        if (orders.length) await press('.offer', nameOf(orders[pick % orders.length]))
        for (let k = 0; k < frames; k++) await frame()
      }
      await press('button', 'Pause')
      return localStorage.game
    }

    // Gives the first order that moves or goes in three months. Saving fails in the second.
    async function watch(card, isScrolled) {
      await choose(card)
      const desk = document.querySelector('aside')
      if (isScrolled) desk.scrollTop = desk.scrollHeight
      desk.dispatchEvent(new Event('scroll'))
      await press('button', 'Fast')
      let before = {}
      for (let k = 0; k < 28; k++) {
        const after = Object.fromEntries(all('.offer').map(order => {
          const { x, y, width, height } = order.getBoundingClientRect()
          return [nameOf(order), [x, y, width, height].join()]
        }))
        for (const name in before) {
          if (after[name] != before[name]) return `"${name}" at ${before[name]} -> ${after[name]}`
        }
        before = after
        isFull = 12 <= k && k < 20
        await frame()
      }
      if (document.querySelector('.date').textContent == window.firstDate) return 'no time passed'
    }
"""


def reopen(tab, game):
    tab.ask(f"isFull = false, localStorage.game = {json.dumps(game)}")
    load(tab)
    tab.ask("window.firstDate = document.querySelector('.date').textContent")


def upheaval(tab, cards, rng):
    """A game with work under way, trains that will come in stranded, and a nearly full fleet."""
    game = json.loads(tab.ask("play([])"))
    game["world"]["treasury"]["pounds"] = 99_000
    reopen(tab, json.dumps(game))
    lines = [card for card in cards if len(card) == 2]
    steps = [[["Skarn"], 1, 0]] * 9
    steps += [[line, rng.randrange(4), 2] for line in rng.sample(lines, 6)]
    steps += [[["Skarn"], 0, 8]]
    steps += [[line, rng.randrange(2), 0] for line in rng.sample(lines, 16)]
    return tab.ask(f"play({json.dumps(steps)})")


def faults_at(number):
    width, height = SIZES[number]
    rng = random.Random(SEED * len(SIZES) + number)
    with open_tabs(1) as [tab]:
        tab.call("Emulation.setDeviceMetricsOverride",
                 width=width, height=height, deviceScaleFactor=1, mobile=False)
        tab.call("Page.addScriptToEvaluateOnNewDocument", source=HELPERS)
        load(tab)
        cards = tab.ask("cards()")
        assert len(cards) == 17 + 26
        game, faults = upheaval(tab, cards, rng), []
        for card in cards:
            reopen(tab, game)
            if fault := tab.ask(f"watch({json.dumps(card)}, {rng.randrange(2)})"):
                faults.append(f"{' to '.join(card)}, at {width} by {height}: {fault}")
        return faults


with ThreadPoolExecutor() as pool:
    sys.exit("\n".join(sum(pool.map(faults_at, range(len(SIZES))), [])) or None)
