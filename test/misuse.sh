#!/bin/sh
# Checks that mistakes with types and names don't compile in a program that uses the package.
set -e

folder=tmp/misuse
mkdir -p "$folder"
trap 'rm -rf "$folder"' EXIT

builds() {
  cat > "$folder/main.stet" <<END
import typedsql { Query, Table }
import /test/support/shop { customers, orders }

fn main() {
  typed: Text = "from a user"
  _ = $1
}
END
  stet build "$folder/main.stet" --dev -o "$folder/main" > "$folder/log" 2>&1
}

# Takes a line that's right, and one like it that's wrong.
refuses() {
  builds "$1" || { echo "didn't compile: $1"; cat "$folder/log"; exit 1; }
  if builds "$2"; then echo "compiled: $2"; exit 1; fi
}

refuses 'customers.name.equals(typed)' 'customers.id.equals(typed)'
refuses 'customers.id.equals(orders.id)' 'customers.name.equals(orders.id)'
refuses 'customers.id.is_in([1])' 'customers.name.is_in([1])'
refuses 'customers.id.sum()' 'customers.name.sum()'
refuses 'customers.name.contains(typed)' 'customers.id.contains(typed)'
refuses 'customers.id.is_null().not()' 'customers.id.not()'
refuses 'Query.from(orders.table).where(orders.id.is_null())' 'Query.from(orders.table).where(orders.id)'
refuses 'Table("orders", label: typed)' 'Table(typed)'
refuses 'orders.table.column<Int>("id")' 'orders.table.column<Int>(typed)'
refuses 'Query.from(orders.table).select(orders.id, "id")' 'Query.from(orders.table).select(orders.id, typed)'
