"""What the scripts share, to start the built server and call it."""
import contextlib
import http.client
import json
import os
import statistics
import subprocess
import threading
import time
from concurrent.futures import ThreadPoolExecutor

token = ""


def encode(value):
    return json.dumps(value, separators=(",", ":"), ensure_ascii=False).encode()


def connect():
    return http.client.HTTPConnection("127.0.0.1", int(os.environ["PORT"]), timeout=60)


def headers():
    return {"content-type": "application/json", **({"authorization": "Bearer " + token} if token else {})}


def send(method, path, sent):
    connection = connect()
    connection.request(method, path, sent, headers())
    reply = connection.getresponse()
    return reply.status, reply.read()


def call(method, path, body, status, name=None):
    sent = body if body is None or isinstance(body, bytes) else encode(body)
    began = time.monotonic()
    got, received = send(method, path, sent)
    if name:
        print(f"{name}: {len(sent or '')} bytes in, {len(received)} out, {time.monotonic() - began:.2f} s")
    assert got == status, (name, path, got, received[:300])
    return json.loads(received)


def question(id, type, **rest):
    return {"id": id, "label": "Q", "type": type, **rest}


def options(count, label="O", prefix="o"):
    return [{"id": f"{prefix}{i}", "label": label} for i in range(count)]


def section(id, for_each, questions):
    return {"id": id, "label": "S", "for_each": for_each, "questions": questions}


def form(*items):
    return {"title": "T", "items": [{"section" if "for_each" in item else "question": item} for item in items]}


def publish(draft, name=None):
    return "/forms/" + call("POST", "/forms", draft, 201, name)["id"]


def submit(path, answers, status, name=None, edition=1):
    return call("POST", path + "/submissions", {"edition": edition, "answers": answers}, status, name)


def submit_all(path, all_answers, edition=1):
    """Sends them 16 at a time. Threads would spend most of their time waiting for each other."""
    connections = [connect() for _ in range(16)]
    for first in range(0, len(all_answers), 16):
        batch = list(zip(connections, all_answers[first:first + 16]))
        for connection, answers in batch:
            connection.request("POST", path + "/submissions", encode({"edition": edition, "answers": answers}), headers())
        for connection, _ in batch:
            reply = connection.getresponse()
            received = reply.read()
            assert reply.status == 201, (reply.status, received[:300])


def median_time(action, count):
    times = []
    for _ in range(count):
        began = time.monotonic()
        action()
        times.append(time.monotonic() - began)
    return statistics.median(times)


def delay_beside(load, one_load, path, count):
    """Returns how much longer a submission takes while three callers repeat `load`.

    `one_load` is how long that takes alone, and `count` is how many submissions to time beside it.
    """
    done = threading.Event()

    def keep_loading():
        while not done.is_set():
            load()

    quiet = median_time(lambda: submit(path, {}, 201), 31)
    with ThreadPoolExecutor(3) as pool:
        callers = [pool.submit(keep_loading) for _ in range(3)]
        try:
            time.sleep(one_load)
            busy = median_time(lambda: submit(path, {}, 201), count)
        finally:
            done.set()
        for caller in callers:
            caller.result()
    print(f"a submission: {quiet:.3f} s, and {busy:.3f} s beside {load.__name__}, which takes {one_load:.3f} s")
    return busy - quiet


def sign_up(name):
    global token
    token = ""
    token = call("POST", "/join", {"name": name, "password": "a long password"}, 200)["token"]
    return token


def act_as(member):
    global token
    token = member


@contextlib.contextmanager
def running(**settings):
    server = subprocess.Popen([os.environ["PROGRAM"]], stdout=subprocess.PIPE, env={**os.environ, **settings})
    try:
        assert server.stdout.readline(), "the server didn't start"
        yield
    finally:
        server.terminate()
        server.wait()


def serve(cases, **settings):
    with running(**settings):
        for case in cases:
            sign_up(case.__name__)  # Each has its own member, and so its own quota.
            case()
