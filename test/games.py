#!/usr/bin/env python3
"""Plays many whole games at once against the built server, over real sockets.

The players send random orders and the longest lines allowed. All that's checked is read from what
they're shown, so this also covers the code between the rules and the screen.
"""
import asyncio
import os
import random
import re
import subprocess

ROOMS = 40
MAX_LINE = 1000
PORT = int(os.environ["PORT"])


class Player:
    async def join(self, name, room):
        self.name = name
        self.reader, self.writer = await asyncio.open_connection("127.0.0.1", PORT)
        self.send(f"join {name} {room}")
        greeting = await self.read_until("If you're cut off")
        self.rejoin = greeting.split("in a game: ")[1].strip()
        return self

    def send(self, line):
        self.writer.write(line.encode() + b"\r\n")

    async def read_until(self, *starts):
        text = ""
        while True:
            line = (await self.reader.readline()).decode()
            assert line, f"the connection closed after: {text}"
            text += line
            if line.startswith(starts):
                return text


async def all_send(players, line, *starts):
    for player in players:
        player.send(line)
    return [await player.read_until(*starts) for player in players]


def read_picture(screen):
    """Returns the crab in each (pile, level)."""
    return {
        (cell.start() // 6, int(level)): cell[0]
        for level, row in re.findall(r"^  (\d) [|\\](.*)", screen, re.M)
        for cell in re.finditer(r"[A-G]\d", row)
    }


def send_random_orders(player, seat, spaces, rng):
    for (pile, level), crab in spaces.items():
        if crab[0] == seat:
            near = [other for (p, l), other in spaces.items()
                    if max(abs(p - pile), abs(l - level)) <= 1]
            player.send(f"{crab} {rng.choice(['brace', 'brace', 'pull'])} {rng.choice(near)}")
            if level == 4:
                player.send(f"{crab} climb up")
            elif rng.random() < 0.4:
                player.send(f"{crab} climb {rng.choice(['left', 'right', 'up'])}")


async def check_recap(player, reports, last_screen):
    """Has a player leave after the game, and then look back at it from a new connection."""
    await all_send([player], "quit", "Goodbye.")
    player.writer.close()
    player.reader, player.writer = await asyncio.open_connection("127.0.0.1", PORT)
    await player.read_until("Type rules")

    (shown,) = await all_send([player], player.rejoin, "GAME OVER")
    results = "".join(f"== Results of turn {i + 1} =={lines}" for i, lines in enumerate(reports))
    ending = last_screen[last_screen.index("== Turn"):].replace("ready", "join NAME [ROOM]")
    assert shown == f"\n{results}{ending}", shown


async def play(room):
    """Plays one game, and returns how many crabs escaped."""
    rng = random.Random(room)
    size = 3 + room % 5
    players = [await Player().join(f"p{i:015}", f"r{room:015}") for i in range(size)]
    scores = dict.fromkeys("ABCDEFG"[:size], 0)
    inside = [seat + number for seat in scores for number in "123"]
    reports = []
    screens = await all_send(players, "ready", "BARGAIN")
    players.sort(key=lambda player: screens[0].rindex(player.name))

    while "GAME OVER" not in screens[0]:
        players[0].send(f"tell {players[1].name} secret".ljust(MAX_LINE, "!"))
        screens = await all_send(players, "ready", "Your orders")
        assert ["secret" in screen for screen in screens] == [True] * 2 + [False] * (size - 2)

        for seat, player in zip(scores, players):
            send_random_orders(player, seat, read_picture(screens[0]), rng)
        screens = await all_send(players, "done", "BARGAIN", "GAME OVER")
        (results,) = {screen.split("== Results ==")[1].replace(" (you)", "") for screen in screens}
        reports.append(results.split("== Turn")[0])

        for crab, under in re.findall(r"(\w\d) ESCAPES .*standing on (.*)", results):
            inside.remove(crab)
            scores[crab[0]] += 3
            for seat in re.findall(r"([A-G])\d", under):
                scores[seat] += 1

        spaces = read_picture(results)
        assert sorted(spaces.values()) == inside, results
        assert all(level == 1 or (pile, level - 1) in spaces for pile, level in spaces), results
        shown = re.findall(r"^  ([A-G]) \w+: (\d+) point", results, re.M)
        assert {seat: int(points) for seat, points in shown} == scores, results

    await check_recap(players[1], reports, screens[1])
    players[0].send("x" * (MAX_LINE + 1))
    await players[0].read_until("! That line is too long.")
    await all_send(players, "quit", "Goodbye.")
    for player in players:
        player.writer.close()
    return 3 * size - len(inside)


async def agree(players, proposer, title, terms):
    """Has everyone accept an offer, which is made on the longest line allowed."""
    proposer.send(f"offer {title} {', '.join(reversed(terms))}".ljust(MAX_LINE))
    heading = f"Deal {proposer.name} {title}: "
    for player in players:
        await player.read_until(heading)
        if player is not proposer:
            player.send(f"accept {proposer.name} {title}")
    for player in players:
        await player.read_until(f"{heading}{', '.join(terms)}. Agreed.")


async def play_with_most_deals():
    """Seven players make every offer that they may, about every crab, and then break them all.

    The limit on lines makes this take about 50 seconds.
    """
    players = [await Player().join(f"p{i:015}", "deals") for i in range(7)]
    screens = await all_send(players, "ready", "BARGAIN")
    players.sort(key=lambda player: screens[0].rindex(player.name))
    spaces = read_picture(screens[0])
    terms = sorted(f"{crab} brace {spaces[pile, 1 if level == 2 else 2]}"
                   for (pile, level), crab in spaces.items())
    breakers = [f"{player.name} ({s}1, {s}2, {s}3)" for s, player in zip("ABCDEFG", players)]
    deals = [(proposer, f"t{i:015}") for i in range(5) for proposer in players]
    verdicts = [f"Deal {proposer.name} {title}: broken by {', '.join(breakers[:6])} "
                f"and {breakers[6]}.\n" for proposer, title in deals]
    report = f"\nEveryone grips, and nobody moves.\n{''.join(verdicts)}\n"

    for shown in await all_send(players, f"try {','.join(terms)}".ljust(MAX_LINE), "  pile"):
        assert shown.count(" braces ") == 21, shown

    for turn in range(1, 13):
        if turn == 12:
            # Asking for the whole list many times at once mustn't count as falling behind.
            await asyncio.sleep(3)  # This earns a full burst of lines.
            listed = "".join(f"Turn {past}: {line}" for past in range(1, 12) for line in verdicts)
            for shown in await all_send(players, "deals\n" * 30 + "try", "!"):
                assert shown.startswith(listed * 30 + "! Type it like this"), shown[-200:]

            for shown in await all_send(players, "look\n" * 30 + "try", "!"):
                assert shown.count(": 0 points, kept 0 of 385 deals\n") == 7 * 30, shown[-900:]

        for proposer, title in deals:
            await agree(players, proposer, title, terms)
        await all_send(players, "ready", "Your orders")
        screens = await all_send(players, "done", "BARGAIN", "GAME OVER")
        assert all(f"== Results =={report}== Turn" in screen for screen in screens), screens
        record = f": 0 points, kept 0 of {turn * len(deals)} deals\n"
        assert all(screen.count(record) == 7 for screen in screens), screens

    await check_recap(players[1], [report] * 12, screens[1])
    for player in players:
        player.writer.close()


async def flood_one_player():
    """Six players each paste 30 messages that need a label for every word, at a slow reader."""
    ann = await Player().join("ann", "flood")
    others = [await Player().join(f"p{i:015}", "flood") for i in range(6)]
    await ann.read_until(f"{others[-1].name} joined.")
    words = [f"{i:027}" for i in range(30 * 35)]
    for player in others:
        for start in range(0, len(words), 35):
            player.send(f"tell ann {' '.join(words[start:start + 35])}")

    heard = b""
    while heard.count(b"\n") < 6 * len(words):
        chunk = await ann.reader.read(1600)
        assert chunk, f"the connection closed after: {heard[-200:]}"
        heard += chunk
        await asyncio.sleep(0.1)

    for player in others:
        assert re.findall(rf"^\[{player.name} to you\] (.*)", heard.decode(), re.M) == words
    await all_send([ann, *others], "quit", "Goodbye.")
    for player in [ann, *others]:
        player.writer.close()


async def play_all():
    games = asyncio.gather(play_with_most_deals(), flood_one_player(), *map(play, range(ROOMS)))
    _, _, *escapes = await asyncio.wait_for(games, 120)
    assert sum(escapes) > 0, "no crab ever escaped"
    print(f"{ROOMS} games, {sum(escapes)} escapes")


command = [os.environ["PROGRAM"], "--listen", f"127.0.0.1:{PORT}"]
with subprocess.Popen(command, stdout=subprocess.PIPE) as server:
    try:
        assert server.stdout.readline().startswith(b"listening on")
        asyncio.run(play_all())
    finally:
        server.terminate()
    assert server.wait(10) == 0, "the server didn't stop cleanly"
