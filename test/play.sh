#!/bin/sh
# Starts the built server, opens its first screen in Chromium, and saves a picture in tmp/frames.png.
# It fails on a 500, or if the page is blank, or logs or throws an error.
# It's skipped if Chromium doesn't start. To have it fail instead, as in CI, remove --skip-without-chromium.
cd "$(dirname "$0")/.." || exit

# It takes a turn alone, by the lock in built_server.py. Beside the other scripts' load, the clean-up
# at its end can find Chromium's profile still being written to, and fail.
alone=$(command -v flock > /dev/null && echo "flock --close test/built_server.py")
exec $alone node "$STET_ROOT/web/browser/screenshots.mjs" --skip-without-chromium "$PROGRAM" tmp/frames.png
