#!/bin/sh
# Adds the package to a new project, with no trust and no grants, as a user would. The demo has to
# run there, and mistakes with types and names mustn't compile.
set -e

package=$PWD
project=$(mktemp -d)
trap 'rm -rf "$project"' EXIT
cd "$project"
mkdir src
cp "$package/package.stet" .

# Copies one of the package's own files, and has it import the package as a dependency.
as_user() { sed 's|^import typedsql|import acme/typedsql|' "$package/$1" > "$2"; }

as_user demo/main.stet src/main.stet
as_user test/support/shop.stet src/shop.stet
stet add "$package" acme/typedsql
stet build src/main.stet --dev -o demo
./demo > printed
grep -F '["Ann", 0, 10000]' printed
grep -F 'refused: customers.name is neither grouped nor aggregated' printed

builds() {
  cat > src/main.stet <<END
import acme/typedsql { Query, Table, blob }
import ./shop { customers, orders }

type CustomerId = distinct Int
CustomerId is typedsql.MinMax

type Photo = distinct List<u8>

fn main() {
  typed: Text = "from a user"
  _ = $1
}
END
  stet build src/main.stet --dev -o main > log 2>&1
}

# Takes a line that's right, and one like it that's wrong.
refuses() {
  builds "$1" || { echo "didn't compile: $1"; cat log; exit 1; }
  if builds "$2"; then echo "compiled: $2"; exit 1; fi
}

refuses 'customers.name.equals(typed)' 'customers.id.equals(typed)'
refuses 'customers.id.equals(orders.id)' 'customers.name.equals(orders.id)'
refuses 'customers.id.is_in([1])' 'customers.name.is_in([1])'
refuses 'customers.city.at(typed)' 'customers.city.at(1)'
refuses 'customers.city.at(typed.strip_prefix("a"))' 'customers.city.at(typed.to_int())'
refuses 'customers.id.sum()' 'customers.name.sum()'
refuses 'orders.table.column<Bool>("a").min()' 'orders.table.column<List<u8>>("a").min()'
refuses 'orders.table.column<i32>("a").max()' 'orders.table.column<List<u8>>("a").max()'
refuses 'orders.table.column<CustomerId>("a").max()' 'orders.table.column<Photo>("a").max()'
refuses 'blob([1]).count()' 'blob([1]).max()'
refuses 'customers.id.quotient(2)' 'customers.id.divided_by(2)'
refuses 'customers.id.average().divided_by(2.0)' 'customers.id.average().quotient(2.0)'
refuses 'customers.name.contains(typed)' 'customers.id.contains(typed)'
refuses 'customers.id.is_null().not()' 'customers.id.not()'
refuses 'Query.from(orders.table).where(orders.id.is_null())' 'Query.from(orders.table).where(orders.id)'
refuses 'Table("orders", label: typed)' 'Table(typed)'
refuses 'orders.table.column<Int>("id")' 'orders.table.column<Int>(typed)'
refuses 'Query.from(orders.table).select(orders.id, "id")' 'Query.from(orders.table).select(orders.id, typed)'
refuses 'Query.from(orders.table).tag("orders")' 'Query.from(orders.table).tag(typed)'
refuses 'Query.from(orders.table).tag(if typed.is_empty() { "a" } else { "b" })' 'Query.from(orders.table).tag("a {typed}")'
