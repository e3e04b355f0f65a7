#!/bin/sh
# Starts the built server, opens its first screen in Chromium, and saves a picture in tmp/frames.png.
# It fails on a 500, or if the page is blank, or logs or throws an error.
# It's skipped if Chromium doesn't start. To have it fail instead, as in CI, remove --skip-without-chromium.
cd "$(dirname "$0")/.." || exit

# The script below kills Chromium and at once removes its profile, while Chromium's helpers may still be
# writing there. On a busy machine that fails with ENOTEMPTY. So Chromium is started through a wrapper
# that gives it another profile, which is left alone until the next run.
if PLAY_CHROMIUM=$(command -v "${CHROME:-chromium}"); then
  export PLAY_CHROMIUM PLAY_PROFILE="$PWD/tmp/play/profile" CHROME="$PWD/tmp/play/chromium"
  rm -rf tmp/play && mkdir -p tmp/play || exit
  cat > "$CHROME" <<'END'
#!/bin/sh
for argument; do
  shift
  case $argument in --user-data-dir=*) argument=--user-data-dir=$PLAY_PROFILE ;; esac
  set -- "$@" "$argument"
done
exec "$PLAY_CHROMIUM" "$@"
END
  chmod +x "$CHROME" || exit
fi

exec node "$STET_ROOT/web/browser/screenshots.mjs" --skip-without-chromium "$PROGRAM" tmp/frames.png
