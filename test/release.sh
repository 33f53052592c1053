#!/bin/sh
# Proves and releases programs that use the package, as a user would. A user's project proves some
# of the package's claims again, for its own calls, so the package's own `stet prove` isn't enough.
set -e

package=$PWD
project=$(mktemp -d)
trap 'rm -rf "$project"' EXIT
cd "$project"
mkdir src
cp "$package/package.stet" .
stet add "$package" acme/typedsql

# Prints README.md's blocks of one language that have these numbers, as in `blocks stet '1|3'`.
blocks() {
  awk -v start="\`\`\`$1" -v wanted="^($2)\$" '
    /^```/ { is_wanted = $0 == start && ++count ~ wanted; next }
    is_wanted
  ' "$package/README.md"
}

# Takes the program as its input, and leaves what the release prints in a file.
releases() {
  sed 's|^import typedsql|import acme/typedsql|' > src/main.stet
  stet prove
  stet release
  out/main > printed
}

blocks stet 1 | releases
blocks text 1 | diff - printed

{
  blocks stet '[0-9]+' | sed '/^fn main/,/^}/d'
  echo 'fn main() {'
  echo '  for query in [next("Oslo", 1), previous(none, 2), total(), sales_by_city(none)] {'
  echo '    Console.print(query.render(postgres).text)'
  echo '  }'
  echo '  Console.print(in_oslo.render(postgres).text)'
  echo '  Console.print(total().render(standard).text)'
  echo '}'
} | releases
test "$(grep -c '^SELECT ' printed)" = 5
grep -Fx "$(blocks text 2)" printed

releases < "$package/demo/main.stet"
grep -F '["Ann", 0, 10000]' printed

releases < "$package/test/support/every_call.stet"
test "$(grep -c '^/\* report \*/ SELECT ' printed)" = 12
