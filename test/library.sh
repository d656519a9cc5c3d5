#!/bin/sh
# Adds the library to a new project, and calls it from there as README.md says to.
set -eu

project=$(cd "$(dirname "$0")/.." && pwd)
user=$(mktemp -d)
trap 'rm -rf "$user"' EXIT
stet new "$user/user" tool empty
cd "$user/user"
stet add "$project/src" center/benefits

cat > src/main.stet <<'END'
import io
import center/benefits { read_case, replay }

fn main() {
  statement = replay(read_case(io.reader_or_stdin(none).read_all()))
  Console.print("{statement.ledger.balance} remains until {statement.claim_ends}")
}
END

stet run src/main.stet < "$project/examples/part-time.json" > printed
diff - printed <<'END'
9321.00 remains until 2027-01-02
END
