#!/bin/sh
# Checks all the code, the page's and the server's, as a machine that has never built it would.
# Every other test uses this machine's cache, which can hide code that Stet can't read from nothing.
cd "$(dirname "$0")/.." || exit
exec stet check --fresh
