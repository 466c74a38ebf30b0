#!/bin/sh
# Runs the largest inputs through optimized builds: a million calls with a slot for each caller, a
# million callers on three sizes of shelf, an answer that fills its shelf, a 64 MiB call, and a
# raise from one million callers to three.
set -e
stet build bench/main.stet -o tmp/bench

# With a slot for each caller, every call takes two packets.
tmp/bench 200 1000000 16 | grep -x '1000000 of 1000000 calls answered in 2000000 packets'

# A million callers share 256 slots, and nobody is refused.
tmp/bench 1000000 2000000 16 | grep '^2000000 of 2000000 calls answered'

# So too with no shelf, where all but 192 have to acknowledge each answer.
tmp/bench 1000000 2000000 16 0 | grep -x '2000000 of 2000000 calls answered in 5999616 packets'

# On a shelf that their answers fill to three quarters, none of them has to.
tmp/bench 1000000 2000000 16 1333334 | grep -x '2000000 of 2000000 calls answered in 4000000 packets'

# A 1 MiB answer takes every unit of a shelf.
tmp/bench 1 1 1048576 32768 | grep -x '1 of 1 calls answered in 2110 packets'

# Each way takes 65,536 pieces, and 2,047 reports between their batches.
tmp/bench 1 1 67108864 | grep -x '1 of 1 calls answered in 135166 packets'

# A full server's limit is raised. Only new callers' requests run, and not one that it turned away.
stet build bench/raise.stet -o tmp/raise
tmp/raise 1000000 3000000 | grep -x '1000000 ran before the raise, and 2000000 after it'
