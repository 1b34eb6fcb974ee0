#!/bin/sh
# Starts the built server, opens its first screen in Chromium, and saves a picture in tmp/frames.png.
# It fails on a 500, or if the page is blank, or logs or throws an error.
# It's skipped if Chromium doesn't start. To have it fail instead, as in CI, remove --skip-without-chromium.
cd "$(dirname "$0")/.." || exit

play() { node "$STET_ROOT/web/browser/screenshots.mjs" --skip-without-chromium "$PROGRAM" tmp/frames.png; }

# Chromium's network process can still be writing to its profile as that's deleted, which fails the
# run whatever the page did. Only that failure is tried again, and a run still has to pass in full.
for _ in 1 2 3 4 5 6 7 8; do
  output=$(play 2>&1)
  status=$?
  case $output in
    *"ENOTEMPTY: directory not empty, rmdir "*/browser-*) ;;
    *) break ;;
  esac
done

printf '%s\n' "$output"
exit $status
