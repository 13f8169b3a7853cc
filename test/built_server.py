"""Starts the built server for a script, and calls it as the beekeeper."""
import http.cookiejar
import json
import os
import subprocess
import time
import urllib.error
import urllib.request

URL = os.environ["URL"].rstrip("/")
LOGIN = {"email": "bea@example.com", "password": "a-long-password"}
cookies = http.cookiejar.CookieJar()
browser = urllib.request.build_opener(urllib.request.ProxyHandler({}), urllib.request.HTTPCookieProcessor(cookies))


def call(name, **arguments):
    headers = {"content-type": "application/json", "origin": URL}
    request = urllib.request.Request(f"{URL}/_calls/{name}", json.dumps(arguments).encode(), headers)
    with browser.open(request, timeout=60) as reply:
        return json.load(reply)


def timed_call(name, **arguments):
    began = time.monotonic()
    result = call(name, **arguments)
    print(f"{name} took {time.monotonic() - began:.3f} s")
    return result


def wait_for_server():
    for _ in range(300):
        try:
            return browser.open(f"{URL}/healthz", timeout=5).close()
        except OSError:
            time.sleep(0.1)
    raise SystemExit("The server didn't start.")


def run(play):
    settings = {"ADMIN_EMAIL": LOGIN["email"], "ADMIN_PASSWORD": LOGIN["password"]}
    server = subprocess.Popen([os.environ["PROGRAM"]], env=os.environ | settings, stderr=open("log", "w"))
    try:
        wait_for_server()
        call("account/sign_in", **LOGIN)
        play()
    except urllib.error.HTTPError as refusal:
        raise SystemExit(f"{refusal.url} got {refusal.code}: {refusal.read().decode()}")
    finally:
        server.terminate()
        server.wait()
