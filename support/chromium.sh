#!/bin/sh
# Starts the Chromium that REAL_CHROME names, with its networking in the browser's own process.
# screenshots.mjs ends by killing the browser and deleting its profile. A separate network process
# outlives that, and saves a file in the profile, which can fail the deletion with ENOTEMPTY.
exec "$REAL_CHROME" --enable-features=NetworkServiceInProcess2 "$@"
