#!/bin/sh
# Runs the statements that the other scripts try on SQLite, but on a real Postgres. Stet only starts
# one for a program that uses SQL, and not for a package, so this makes such a program and runs them
# as its scripts. Each gets an empty database.
set -e

if ! command -v psql > /dev/null; then
  echo "Postgres isn't installed" > "$SKIP_FILE"
  exit 0
fi

project=$(mktemp -d)
trap 'rm -rf "$project"' EXIT
mkdir "$project/src" "$project/test"
echo 'fn main() {}' > "$project/src/main.stet"
{ cat package.stet; printf '\nlimits src/main.stet\n  may connect to $DATABASE_URL\n'; } > "$project/package.stet"

for script in $(grep -l 'Database.chosen()' test/*.stet); do
  name=$(basename "$script" .stet)
  stet build "$script" --dev -o "$project/$name"
  printf '#!/bin/sh\ncd "%s" && exec "%s" postgres\n' "$PWD" "$project/$name" > "$project/test/$name.sh"
  chmod +x "$project/test/$name.sh"
done

cd "$project"
stet test --scripts
