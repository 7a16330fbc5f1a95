#!/usr/bin/env python3
"""Plays many whole games at once against the built server, over real sockets.

The players send random orders and the longest lines allowed. All that's checked is read from what
they're shown, so this also covers the code between the rules and the screen.
"""
import asyncio
import os
import random
import re
import subprocess

ROOMS = 40
MAX_LINE = 1000
PORT = int(os.environ["PORT"])


class Player:
    async def join(self, name, room):
        self.name = name
        self.reader, self.writer = await asyncio.open_connection("127.0.0.1", PORT)
        self.send(f"join {name} {room}")
        greeting = await self.read_until("If you're cut off")
        self.rejoin = greeting.split("in a game: ")[1].strip()
        return self

    def send(self, line):
        self.writer.write(line.encode() + b"\r\n")

    async def read_until(self, *starts):
        text = ""
        while True:
            line = (await self.reader.readline()).decode()
            assert line, f"the connection closed after: {text}"
            text += line
            if line.startswith(starts):
                return text


async def all_send(players, line, *starts):
    for player in players:
        player.send(line)
    return [await player.read_until(*starts) for player in players]


def read_picture(screen):
    """Returns the crab in each (pile, level)."""
    return {
        (cell.start() // 6, int(level)): cell[0]
        for level, row in re.findall(r"^  (\d) [|\\](.*)", screen, re.M)
        for cell in re.finditer(r"[A-G]\d", row)
    }


def send_random_orders(player, seat, spaces, rng):
    for (pile, level), crab in spaces.items():
        if crab[0] == seat:
            near = [other for (p, l), other in spaces.items()
                    if max(abs(p - pile), abs(l - level)) <= 1]
            player.send(f"{crab} {rng.choice(['brace', 'brace', 'pull'])} {rng.choice(near)}")
            if level == 4:
                player.send(f"{crab} climb up")
            elif rng.random() < 0.4:
                player.send(f"{crab} climb {rng.choice(['left', 'right', 'up'])}")


async def check_recap(player, reports, last_screen):
    """Has a player leave after the game, and then look back at it from a new connection."""
    await all_send([player], "quit", "Goodbye.")
    player.writer.close()
    player.reader, player.writer = await asyncio.open_connection("127.0.0.1", PORT)
    await player.read_until("Type rules")

    (shown,) = await all_send([player], player.rejoin, "GAME OVER")
    results = "".join(f"== Results of turn {i + 1} =={lines}" for i, lines in enumerate(reports))
    ending = last_screen[last_screen.index("== Turn"):].replace("ready", "join NAME [ROOM]")
    assert shown == f"\n{results}{ending}", shown


async def play(room):
    """Plays one game, and returns how many crabs escaped."""
    rng = random.Random(room)
    size = 3 + room % 5
    players = [await Player().join(f"p{i:015}", f"r{room:015}") for i in range(size)]
    scores = dict.fromkeys("ABCDEFG"[:size], 0)
    inside = [seat + number for seat in scores for number in "123"]
    reports = []
    screens = await all_send(players, "ready", "BARGAIN")
    players.sort(key=lambda player: screens[0].rindex(player.name))

    while "GAME OVER" not in screens[0]:
        players[0].send(f"tell {players[1].name} secret".ljust(MAX_LINE, "!"))
        screens = await all_send(players, "ready", "Your orders")
        assert ["secret" in screen for screen in screens] == [True] * 2 + [False] * (size - 2)

        for seat, player in zip(scores, players):
            send_random_orders(player, seat, read_picture(screens[0]), rng)
        screens = await all_send(players, "done", "BARGAIN", "GAME OVER")
        (results,) = {screen.split("== Results ==")[1].replace(" (you)", "") for screen in screens}
        reports.append(results.split("== Turn")[0])

        for crab, under in re.findall(r"(\w\d) ESCAPES .*standing on (.*)", results):
            inside.remove(crab)
            scores[crab[0]] += 3
            for seat in re.findall(r"([A-G])\d", under):
                scores[seat] += 1

        spaces = read_picture(results)
        assert sorted(spaces.values()) == inside, results
        assert all(level == 1 or (pile, level - 1) in spaces for pile, level in spaces), results
        shown = re.findall(r"^  ([A-G]) \w+: (\d+) point", results, re.M)
        assert {seat: int(points) for seat, points in shown} == scores, results

    await check_recap(players[1], reports, screens[1])
    players[0].send("x" * (MAX_LINE + 1))
    await players[0].read_until("! That line is too long.")
    await all_send(players, "quit", "Goodbye.")
    for player in players:
        player.writer.close()
    return 3 * size - len(inside)


async def play_all():
    escapes = await asyncio.wait_for(asyncio.gather(*map(play, range(ROOMS))), 120)
    assert sum(escapes) > 0, "no crab ever escaped"
    print(f"{ROOMS} games, {sum(escapes)} escapes")


command = [os.environ["PROGRAM"], "--listen", f"127.0.0.1:{PORT}"]
with subprocess.Popen(command, stdout=subprocess.PIPE) as server:
    try:
        assert server.stdout.readline().startswith(b"listening on")
        asyncio.run(play_all())
    finally:
        server.terminate()
    assert server.wait(10) == 0, "the server didn't stop cleanly"
