#!/bin/sh
# The largest estate again, with all 300 offers that each heir may make. It can take over a minute.
# Run it in an empty folder, with PROGRAM, PORT and URL set as for a script in test/.
OFFERS=300 exec "$(dirname "$0")/../test/largest_estate.py"
