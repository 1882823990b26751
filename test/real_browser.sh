#!/bin/sh
# Runs the page tests that only Chromium can. A plain `stet test` leaves them out, so that it works on
# a machine that has none.
cd "$(dirname "$0")/.." || exit
exec stet test src/forms.tests src/grid_layout.tests src/import_page.tests --only "in a real browser" --browser --skip-without-chromium
