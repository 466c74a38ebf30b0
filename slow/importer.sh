#!/bin/sh
# Adds the package to a new program, and releases that. "Importers" in AGENTS.md says why.
#
# It takes over a minute, so the gate leaves it out. Run `sh slow/importer.sh` from the package's top.
set -e
package=$PWD
program=$(mktemp -d)
trap 'rm -rf "$program"' EXIT
cd "$program"
stet new . tool empty

stet add "$package" acme/once > added.txt 2>&1 || { cat added.txt; exit 1; }
if grep -E 'panic|unproved|terminate' added.txt; then exit 1; fi

# README.md's example prints just what it says.
block() { sed -n "/^\`\`\`$1\$/,/^\`\`\`\$/p" "$package/README.md" | sed '1d;$d'; }
block stet > src/main.stet
stet run > printed.txt
block text | diff - printed.txt

# This program has its own type of address, and its closures may panic or call the other end.
cat > src/main.stet <<'PROGRAM'
import acme/once { Caller, Server, Settings }

fn main() {
  var server = Server<Text>.new(1), caller = Caller.new(7, 1, server_boot: 1)
  var up = List<u8>(), down = List<u8>()
  now = Clock.monotonic()
  caller.start("ping", now, packet => up.extend(packet), Settings { time_limit: 1m })
  if caller.tick(now, _ => panic("it's too soon")) is not none { panic("it has time left") }
  job = server.receive("gate", up, (_, _) => panic("it's too soon")).run else panic("it runs")
  server.raise_max_callers(5000)
  if server.room_for_callers() != 4999 { panic("the limit was raised") }
  server.answer(job, "pong", (to, packet) => if to == "gate" { down.extend(packet) })
  server.set_abandon_after(5m)
  server.sweep(now, (_, _) => panic("there's nothing to ask for"))
  outcome = caller.receive(down, now, packet => { _ = server.receive("gate", packet, (_, _) => {}) })
  _ = server.receive("gate", up, (_, packet) => { _ = caller.receive(packet, now, _ => {}) })
  var saved = caller.save()
  Caller.restore(edit saved).acknowledge(packet => { _ = server.receive("gate", packet, (_, _) => {}) })
  if server.free_units() != 8192 or server.free_slots() != 256 { panic("the answer was released") }
  if outcome is some(:answered(answer)) { Console.print(answer.utf8_lossy()) }
}
PROGRAM

stet release
out/main | grep -x pong

# Saving ends a caller, so a program that goes on using it is refused.
cat > src/main.stet <<'PROGRAM'
import acme/once { Caller }

fn main() {
  caller = Caller.new(7, 1)
  _ = caller.save()
  caller.acknowledge(_ => {})
}
PROGRAM

if stet check > refused.txt 2>&1; then exit 1; fi
grep 'main.stet:6:3: error: use-after-move' refused.txt || { cat refused.txt; exit 1; }
