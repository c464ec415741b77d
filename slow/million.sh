#!/bin/sh
# Puts a million devices through $PROGRAM. It takes several minutes, mostly to simulate them, and
# writes a 1.2 GB log in the working folder.
set -e
"$(dirname "$0")/../test/outage.sh" 1000000
"$(dirname "$0")/../test/outage.sh" 1000000 --late-disconnects
