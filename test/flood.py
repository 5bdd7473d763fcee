#!/usr/bin/env python3
# Floods the built program, $PROGRAM, through real pipes and threads, and compares its charts with
# exact counts.
import collections
import contextlib
import json
import os
import random
import select
import signal
import subprocess
import time

from harness import events_in, publish_with, start

REPEATS = 10

# Nothing expires from so long a window, so the final chart has every event.
LONG_WINDOW = "--window 1000000"

# A few episodes get most of the events, and there's a long tail.
random.seed(1)
titles = [f"웹툰 {n} 12화" for n in range(50_000)]
chosen = random.choices(titles, [1 / (n + 1) for n in range(len(titles))], k=200_000)
events = [("like" if random.random() < 0.1 else "read", title) for title in chosen]
flood = "".join(
    json.dumps({"kind": kind, "title": title}, ensure_ascii=False) + "\n" for kind, title in events
).encode()


def check_final(chart, capacity):
    assert chart["final"] and not chart["partial"]
    for kind in ["read", "like"]:
        board = chart[kind + "s"]
        below = collections.Counter([title for each, title in events if each == kind] * REPEATS)
        assert board["events"] == sum(below.values())
        assert board["top"]["places"][0]["title"] == titles[0]
        assert board["top"]["places"][0]["lead"] == "certain"
        for place in board["top"]["places"]:
            truth = below.pop(place["title"])
            assert place["low"] <= truth <= place["high"], (place, truth)
            assert place["high"] - place["low"] <= board["events"] / capacity, place
            assert place["lead"] == "too_close" or truth > max(below.values()), place
        assert max(below.values()) <= board["top"]["others_at_most"]


def test_ranges_hold_with_few_slots():
    for counters in [1, 4, 253]:
        options = f"--counters {counters} --capacity 100 --top 50 --slice 100ms --grace 0s"
        worker = start(f"{LONG_WINDOW} {options}")
        output, _ = worker.communicate(flood * REPEATS, timeout=120)
        assert worker.returncode == 0
        check_final(json.loads(output.splitlines()[-1]), 100)


def test_unread_charts_stop_nothing():
    # A chart with this many places is too large for the pipe, so printing it blocks.
    worker = start(f"{LONG_WINDOW} --capacity 2000 --top 2000 --slice 50ms")
    for _ in range(REPEATS):
        worker.stdin.write(flood)
        time.sleep(0.2)
    output, _ = worker.communicate(timeout=120)
    charts = [json.loads(line) for line in output.splitlines()]
    assert worker.returncode == 0 and len(charts) < charts[-1]["slice"] / 2
    check_final(charts[-1], 2000)


def start_with_full_log(options):
    log, stderr = os.pipe()
    os.set_blocking(stderr, False)
    with contextlib.suppress(BlockingIOError):
        while True:
            os.write(stderr, b"\n" * 4096)
    os.set_blocking(stderr, True)
    worker = start(f"{LONG_WINDOW} {options}", stderr=stderr)
    os.close(stderr)
    return worker, open(log)


def next_chart(worker):
    assert select.select([worker.stdout], [], [], 30)[0], "the charts have stopped"
    return json.loads(worker.stdout.readline())


def test_unread_log_stops_no_counter():
    worker, log = start_with_full_log("--counters 1 --slice 50ms")
    for sent in [1, 2, 3]:
        worker.stdin.write(b'bad\n{"kind":"read","title":"a"}\n')
        worker.stdin.flush()
        counted = (next_chart(worker)["reads"]["events"] for _ in range(200))
        assert sent in counted, "the counting has stopped"
    worker.stdin.close()
    places = [line.split(": ")[1] for line in log.read().strip().splitlines()]
    assert places == ["line 1", "line 3", "line 5", "lines rejected in all"], places
    assert worker.wait(timeout=120) == 1


def test_unread_log_stops_no_publisher():
    fails_once = publish_with("[ -e has_run ] && exec cat", "touch has_run", "exit 7")
    worker, log = start_with_full_log(f"--slice 50ms {fails_once}")
    assert next_chart(worker)["slice"] > 0
    worker.stdin.close()
    [message] = log.read().strip().splitlines()
    assert message.endswith("./upload exited with 7")
    assert worker.wait(timeout=120) == 0


def test_stall_loses_no_line_unreported():
    # With a window of one slice, no event is on two charts.
    worker = start("--window 1 --slice 1s", stderr=subprocess.PIPE)
    worker.stdin.write(flood)
    worker.send_signal(signal.SIGSTOP)
    time.sleep(2.2)
    worker.send_signal(signal.SIGCONT)
    output, log = worker.communicate(timeout=120)
    charts = [json.loads(line) for line in output.splitlines()]
    counted = sum(events_in(chart) for chart in charts)
    lost = len(events) - counted
    assert log.endswith(b"lines lost in all: %d\n" % lost) if lost else log == b"", (lost, log)
    assert worker.returncode == min(lost, 1)


def test_signal_gets_a_final_chart():
    worker = start(f"{LONG_WINDOW} --capacity 100 --slice 100ms")
    worker.stdin.write(flood * REPEATS)
    worker.stdin.flush()
    for line in worker.stdout:
        chart = json.loads(line)
        if events_in(chart) == len(events) * REPEATS:
            break
    worker.send_signal(signal.SIGTERM)
    check_final(json.loads(worker.stdout.readlines()[-1]), 100)
    assert worker.wait(timeout=120) == -signal.SIGTERM


def test_signal_stops_the_reading_of_a_file():
    # The file is one hole, so it takes no room, but reading its one line would take many minutes.
    with open("endless", "w+b") as endless:
        os.remove("endless")
        endless.truncate(1 << 40)
        worker = start(f"{LONG_WINDOW} --slice 100ms", endless)
    assert not json.loads(worker.stdout.readline())["final"]
    worker.send_signal(signal.SIGTERM)
    assert json.loads(worker.stdout.readlines()[-1])["final"]
    assert worker.wait(timeout=120) == -signal.SIGTERM


test_ranges_hold_with_few_slots()
test_unread_charts_stop_nothing()
test_unread_log_stops_no_counter()
test_unread_log_stops_no_publisher()
test_stall_loses_no_line_unreported()
test_signal_gets_a_final_chart()
test_signal_stops_the_reading_of_a_file()
