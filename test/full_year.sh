#!/bin/sh
# Gives the built server its largest booking, round the clock for a year, and reads back the last day.
set -eu
folder=$(mktemp -d)
port=$(node -e 's = net.createServer().listen(0, "127.0.0.1", () => { console.log(`${s.address().port}`); s.close() })')
url="http://127.0.0.1:$port"

HOST=127.0.0.1 PORT=$port DATA="$folder/data" ADMIN_EMAIL=admin@example.com ADMIN_PASSWORD=a-long-test-password \
  timeout 60 "$PROGRAM" &
server=$!
trap 'kill $server; wait $server || true; rm -r "$folder"' EXIT

call() {
  curl --silent --show-error --fail --noproxy '*' --cookie "$folder/cookies" --cookie-jar "$folder/cookies" \
    --header "origin: $url" --header 'content-type: application/json' --data "$2" "$url/_calls/$1"
}

curl --silent --fail --noproxy '*' --retry 20 --retry-delay 1 --retry-connrefused --output /dev/null "$url/healthz"
call account/sign_in '{"email": "admin@example.com", "password": "a-long-test-password"}'
me=$(call account/me '{}' | sed 's/.*"id":"\([^"]*\)".*/\1/')
year=$(($(date +%Y) + 1))

call shows/add '{
  "show": {"title": "Nonstop", "presenter_id": "'"$me"'", "news": "3:00"},
  "booking": {"date": "'$year'-01-01", "starts": 0, "hour_count": 24, "repeat": "daily", "until": "'$year'-12-31"}
}'
hours=$(call schedule/day '{"date": "'$year'-12-31"}' | grep -o Nonstop | wc -l)
[ "$hours" -eq 24 ]
