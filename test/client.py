"""Starts the built server and talks to it, for the scripts in this folder."""
import contextlib
import json
import os
import socket
import subprocess

PORT = int(os.environ["PORT"])


@contextlib.contextmanager
def serve(site, speed):
    """With None for a site, the server plays its built-in one."""
    options = ["--listen", f"127.0.0.1:{PORT}", "--speed", str(speed)]
    if site is not None:
        with open("site.json", "w") as file:
            json.dump(site, file)
        options += ["--site", "site.json"]
    process = subprocess.Popen([os.environ["PROGRAM"], *options], stdout=subprocess.PIPE)
    try:
        assert process.stdout.readline().startswith(b"listening")
        yield
        process.terminate()
        assert process.wait(20) == 0
    finally:
        process.kill()


class Caller:
    def __init__(self):
        self.file = socket.create_connection(("127.0.0.1", PORT), timeout=60).makefile("rw")
        self.result_count = 0  # Of those that `repeat` has returned.

    def ask_all(self, requests):
        self.file.write("".join(f"{request}\n" for request in requests))
        self.file.flush()
        replies = [self.file.readline().strip() for _ in requests]
        assert all(reply.startswith("OK") for reply in replies), replies
        return [reply[3:] for reply in replies]

    def ask(self, request):
        return self.ask_all([request])[0]

    def refusal(self, request):
        self.file.write(f"{request}\n")
        self.file.flush()
        reply = self.file.readline()
        assert reply.startswith("ERR "), reply
        return reply.split()[1]

    def listing(self, request):
        return [self.file.readline().strip() for _ in range(int(self.ask(request)))]

    def repeat(self, requests, times):
        """Returns the fields of the results that all the repeats gave."""
        for done in range(0, times, 50):
            self.ask_all(requests * min(50, times - done))
        results = []
        while page := self.listing(f"RESULTS {self.result_count + len(results)}"):
            results += map(fields, page)
        self.result_count += len(results)
        return results


def fields(line):
    return dict(word.split("=") for word in line.split() if "=" in word)
