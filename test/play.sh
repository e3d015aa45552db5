#!/bin/sh
# Starts the built server, opens its first screen in Chromium, and saves a picture in tmp/frames.png.
# It fails on a 500, or if the page is blank, or logs or throws an error.
# It's skipped if Chromium doesn't start. To have it fail instead, as in CI, remove --skip-without-chromium.
cd "$(dirname "$0")/.." || exit

# The screenshot script removes its profile folder as soon as Chromium's main process ends. Chromium's
# helpers live a little longer, so on a busy machine that removal fails with ENOTEMPTY. This wrapper keeps
# the profile elsewhere, so that folder stays empty. Stet removes the real one with the rest of TMPDIR.
if REAL_CHROMIUM=$(command -v chromium) && WRAPPER_DIR=$(mktemp -d); then
  cat > "$WRAPPER_DIR/chromium" <<'END'
#!/bin/sh
for arg; do
  shift
  case $arg in --user-data-dir=*) arg=--user-data-dir=$WRAPPER_DIR/profile ;; esac
  set -- "$@" "$arg"
done
exec "$REAL_CHROMIUM" "$@"
END
  chmod +x "$WRAPPER_DIR/chromium"
  export REAL_CHROMIUM WRAPPER_DIR PATH="$WRAPPER_DIR:$PATH"
fi

exec node "$STET_ROOT/web/browser/screenshots.mjs" --skip-without-chromium "$PROGRAM" tmp/frames.png
