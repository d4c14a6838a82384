#!/bin/sh
# Runs test/dispute.py on a drama with 1,000 deals, which takes about two minutes.
#
# Run it in an empty folder, with the built server's path in PROGRAM and a free port in PORT.
DEALS=998 exec python3 "$(dirname "$0")/../test/dispute.py"
