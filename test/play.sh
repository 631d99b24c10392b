#!/bin/sh
# Starts the built server, opens its first screen in Chromium, and saves a picture in tmp/frames.png.
# It fails on a 500, or if the page is blank, or logs or throws an error.
# It's skipped if Chromium doesn't start. To have it fail instead, as in CI, remove --skip-without-chromium.
cd "$(dirname "$0")/.." || exit

# The last line kills Chromium and at once removes the profile that it gave it. Chromium's helpers outlive it
# for a moment and still write there, so the removal can fail with ENOTEMPTY. To avoid that, Chromium starts
# through a wrapper that moves its profile to the temporary folder, which `stet test` clears afterward.
if REAL_CHROME=$(command -v "${CHROME:-chromium}"); then
  CHROME=$(mktemp -d)/chromium || exit
  export CHROME REAL_CHROME
  cat >"$CHROME" <<'END'
#!/bin/sh
for argument; do
  shift
  case $argument in --user-data-dir=*) argument="--user-data-dir=$(dirname "$0")/profile" ;; esac
  set -- "$@" "$argument"
done
exec "$REAL_CHROME" "$@"
END
  chmod +x "$CHROME" || exit
fi

exec node "$STET_ROOT/web/browser/screenshots.mjs" --skip-without-chromium "$PROGRAM" tmp/frames.png
