"""Drives one tab of Chromium."""
import json
import os
import subprocess
import sys

# Each piece of code that's run in the page can call these.
HELPERS = """
    const until = async test => {
      for (let tries = 0; !test(); tries++) {
        if (tries > 3000) throw Error(`Gave up on ${test}: ${document.body.innerText.slice(0, 600)}`);
        await new Promise(done => setTimeout(done, 10));
      }
    };
    const click = label => [...(document.querySelector(':modal') ?? document).querySelectorAll('a, button')]
      .find(it => (it.ariaLabel ?? it.textContent.trim()) == label).click();
    const type = (label, text) => {
      const field = [...document.querySelectorAll('label')]
        .find(it => it.textContent.startsWith(label)).control;
      field.value = text;
      field.dispatchEvent(new Event('input', { bubbles: true }));
    };
"""


class Chromium:
    """One tab, driven through the DevTools pipe."""

    def __init__(self, program, profile, mode):
        (commands, self.commands), (replies, their_replies) = os.pipe(), os.pipe()
        flags = f"{mode} --no-sandbox --remote-debugging-pipe --user-data-dir={profile} about:blank"
        self.process = subprocess.Popen(
            ["sh", "-c", f'exec "$0" {flags} 3<&0 4>&1 >/dev/null 2>&1', program],
            stdin=commands, stdout=their_replies,
        )
        os.close(their_replies)
        self.replies, self.unread, self.count, self.session = replies, b"", 0, {}
        target = self.call("Target.createTarget", url="about:blank")
        self.session = self.call("Target.attachToTarget", flatten=True, **target)

    def call(self, method, **params):
        self.count += 1
        command = {"id": self.count, "method": method, "params": params, **self.session}
        with open(self.commands, "wb", closefd=False) as pipe:
            pipe.write(json.dumps(command).encode() + b"\0")
        while True:
            while b"\0" not in self.unread:
                self.unread += os.read(self.replies, 1 << 20) or sys.exit("Chromium has stopped.")
            text, self.unread = self.unread.split(b"\0", 1)
            reply = json.loads(text)
            if reply.get("id") == self.count:
                return reply["result"] if "result" in reply else sys.exit(f"{method}: {reply}")

    def run(self, code):
        reply = self.call(
            "Runtime.evaluate", expression=f"(async () => {{ {HELPERS} {code} }})()",
            awaitPromise=True, returnByValue=True,
        )
        if "exceptionDetails" in reply:
            sys.exit(f"{code[:200]}: {reply['result'].get('description')}")
        return reply["result"].get("value")

    def open(self, address):
        self.call("Page.navigate", url=address)
        self.run("await until(() => document.querySelector('h1'))")

    def screen(self):
        return self.run("return document.body.innerText")

    def seconds_to(self, label, awaited):
        """Clicks something, and times how long it is until the screen has the text."""
        return self.run(f"""
            const start = performance.now();
            click({json.dumps(label)});
            await until(() => document.body.innerText.includes({json.dumps(awaited)}));
            await new Promise(done => requestAnimationFrame(() => setTimeout(done)));
            return (performance.now() - start) / 1000""")
