#!/usr/bin/env python3
# Runs the built collector against a pipeline whose machine goes silent. The simulated network
# acknowledges whatever there's room for, so this takes real sockets, and a filter that drops their
# packets. Stet can't attach one.
import ctypes
import os
import re
import socket
import struct
import subprocess
import sys
import time
from concurrent.futures import ThreadPoolExecutor

SO_ATTACH_FILTER, SO_DETACH_FILTER = 26, 27
DROP_ALL = ctypes.create_string_buffer(struct.pack("HBBI", 0x06, 0, 0, 0))  # BPF for "return 0"

WARNING = "warn: the pipeline isn't acknowledging reports\n"
TOTALS = (
    "info: totals forwarded=11 corrections=0 duplicates=20 superseded=0 malformed=0 dropped=0"
    " stale=0\n"
)
REPORTS = [f"OBS S{i} 2020-01-01T00:00:00Z temp=7.5\n".encode() for i in range(11)]


class Scene:
    def __init__(self, port, options):
        self.port = port  # It's UDP for the stations, and TCP for the pipeline.
        self.options = options
        self.listener = socket.create_server(("127.0.0.1", port))
        self.listener.settimeout(30)
        self.radio = socket.socket(socket.AF_INET, socket.SOCK_DGRAM)

    def start(self):
        address = f"127.0.0.1:{self.port}"
        command = [os.environ["PROGRAM"], "--listen", address, "--forward", address, *self.options]
        with open(f"{self.port}.log", "w") as log:
            self.collector = subprocess.Popen(command, stdout=subprocess.PIPE, stderr=log)
        assert self.collector.stdout.readline(), "the collector didn't start"

    def log(self):
        with open(f"{self.port}.log") as log:
            return log.read()

    def logged_number(self, words):
        [number] = re.findall(words + r"=(\d+)\n", self.log())
        return int(number)

    def send(self, report):
        self.radio.sendto(report, ("127.0.0.1", self.port))

    def accept(self):
        self.connection = self.listener.accept()[0]
        self.connection.settimeout(45)
        self.lines = self.connection.makefile("rb")

    def read_to_last_report(self):
        received = []
        while REPORTS[-1] not in received:
            received.append(self.lines.readline())
            assert received[-1], "the collector hung up"
        return received

    def reset(self):
        self.connection.setsockopt(socket.SOL_SOCKET, socket.SO_LINGER, struct.pack("ii", 1, 0))
        self.close()

    def close(self):
        self.lines.close()
        self.connection.close()

    def stop_cleanly(self):
        self.collector.terminate()
        assert self.lines.read() == b"", "an extra line was forwarded"
        self.close()
        assert self.collector.wait(30) == 0

    def go_silent(self):
        self.send(REPORTS[0])
        self.accept()
        assert self.lines.readline() == REPORTS[0]
        time.sleep(0.5)  # It's acknowledged by then.
        program = struct.pack("HP", 1, ctypes.addressof(DROP_ALL))
        self.connection.setsockopt(socket.SOL_SOCKET, SO_ATTACH_FILTER, program)

        for report in REPORTS[1:]:
            # The warning is due a second before this one, but a busy machine may need longer.
            deadline = time.monotonic() + 10
            while report == REPORTS[4] and WARNING not in self.log():
                assert time.monotonic() < deadline, "the silence wasn't logged"
                time.sleep(0.1)

            for _ in range(3):
                self.send(report)
            time.sleep(1)

        assert self.log().count(WARNING) == 1


def it_resets(scene):
    scene.reset()
    scene.accept()
    received = scene.read_to_last_report()
    assert len(received) >= 7 and received == REPORTS[-len(received) :]
    scene.stop_cleanly()
    assert scene.logged_number("may have lost reports unacknowledged") == 10 - len(received)
    assert scene.log().count(WARNING) == 1 and scene.log().endswith(TOTALS)


def it_answers_again(scene):
    scene.connection.setsockopt(socket.SOL_SOCKET, SO_DETACH_FILTER, 0)
    assert scene.read_to_last_report() == REPORTS[1:]
    scene.stop_cleanly()
    assert scene.log().count(WARNING) == 1 and scene.log().endswith(TOTALS)


def the_collector_stops(scene):
    scene.collector.terminate()
    assert scene.collector.wait(30) == 1
    kept = scene.logged_number("kept for the next start count")
    assert kept >= 7 and scene.logged_number("left unsent count") == 10 - kept
    assert scene.log().count(WARNING) == 1 and scene.log().endswith(TOTALS)

    scene.reset()
    scene.start()
    scene.accept()
    assert scene.read_to_last_report() == REPORTS[-kept:]
    scene.stop_cleanly()


def play(port, options, ending):
    scene = Scene(port, options)
    try:
        scene.start()
        scene.go_silent()
        ending(scene)
    finally:
        scene.collector.kill()


if sys.platform != "linux":
    with open(os.environ["SKIP_FILE"], "w") as reason:
        reason.write("only Linux has socket filters")
    sys.exit()

first_port = int(os.environ["PORT"])
with ThreadPoolExecutor() as pool:
    for run in [
        pool.submit(play, first_port, [], it_resets),
        pool.submit(play, first_port + 1, [], it_answers_again),
        pool.submit(play, first_port + 2, ["--state", "state"], the_collector_stops),
    ]:
        run.result()
