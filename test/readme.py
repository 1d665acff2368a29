#!/usr/bin/env python3
"""Runs README.md's own examples, since callers copy them."""
import itertools
import re
import subprocess
import sys
from pathlib import Path

README = Path("README.md").read_text()
EXAMPLES = re.findall(r"```stet\n(.*?)```", README, re.DOTALL)


def example_with(words):
    (example,) = [each for each in EXAMPLES if words in each]
    return example


def run(name, program):
    """Returns the lines that a program prints."""
    path = Path("tmp/readme") / f"{name}.stet"
    path.parent.mkdir(parents=True, exist_ok=True)
    path.write_text(program.replace("scope/actorgc", "actorgc"))
    done = subprocess.run(["stet", "run", path], capture_output=True, text=True, timeout=120)
    if done.returncode != 0:
        sys.exit(f"{path} failed:\n{done.stdout}{done.stderr}")
    return done.stdout.splitlines()


def expect(found, wanted):
    if found != wanted:
        sys.exit(f"an example printed {found}, and not {wanted}")


(shown,) = re.findall(r"```text\n(.*?)```", README, re.DOTALL)
expect(run("first", EXAMPLES[0]), shown.splitlines())
expect(run("snapshot", example_with("Snapshot")), ["[1]"])

REROUTING = """\
import scope/actorgc { Message, System }

fn undeliverable(message: Message<Int>) { Console.print("undeliverable {message.body}") }

// The connection has a message about each client.
fn reroute(keeps_fallback: Bool, keeps_clients: [Bool]) {
  var system = System<Text, Int>.new()
  fallback = system.spawn("Fallback", faces_outside: keeps_fallback)
  connection = system.spawn("Conn", faces_outside: true)
  for body, is_kept in keeps_clients {
    system.send(connection, body, [system.spawn("Client", faces_outside: is_kept)])
  }

  system.collect()
EXAMPLE
  while system.has(fallback) and system.receive(fallback) is some(received) {
    Console.print("passed on {received.body}")
  }
}

fn main() {
CALLS
}
"""


def check_rerouting(name, example, cases):
    """Each case says whether the fallback is kept, and whether each client is."""
    calls, wanted = [], []
    for fallback, *clients in cases:
        calls.append(f"  reroute({fallback}, {clients})".lower())
        arrivals = list(enumerate(fallback and client for client in clients))
        wanted += [f"undeliverable {body}" for body, arrives in arrivals if not arrives]
        wanted += [f"passed on {body}" for body, arrives in arrivals if arrives]

    indented = re.sub(r"(?m)^(?=.)", "  ", example)
    program = REROUTING.replace("EXAMPLE", indented).replace("CALLS", "\n".join(calls))
    expect(run(name, program), wanted)


rerouting = example_with("system.quit(connection)")
check_rerouting("rerouting", rerouting, [(kept, True, True, True) for kept in (False, True)])

# A collection straight after the quit frees the clients that only the mail was keeping. So any of
# the messages may be refused, whatever happens to the others.
late = "mail = system.quit(connection)\nsystem.collect()\n"
late += rerouting.replace("system.quit(connection)", "mail")
check_rerouting("late_rerouting", late, itertools.product((True, False), repeat=4))


def edited(program, old, new):
    before, after = program.split(old)
    return before + new + after


stepping = example_with("collect_step")
loop = "  while is_collecting or not ready.is_empty() {\n"
BOTH_FREED = ["Freed Ping", "Freed Pong"]
expect(sorted(run("stepping", stepping)), BOTH_FREED)
early_quit = edited(stepping, loop, "  _ = system.quit(ping)\n" + loop)
expect(sorted(run("early_quit", early_quit)), BOTH_FREED)

# With smaller steps there are many turns, and either actor may quit before any of them.
for actor, turn in itertools.product(("ping", "pong"), range(1, 13)):
    quitting = f"""\
  var turn = 0
{loop}    turn += 1
    if turn == {turn} and system.has({actor}) {{ _ = system.quit({actor}) }}
"""
    program = edited(edited(stepping, loop, quitting), "collect_step(100)", "collect_step(3)")
    expect(sorted(run("later_quit", program)), BOTH_FREED)
