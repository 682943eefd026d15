#!/bin/sh
# Runs README.md's examples as they're shown, in a new project that has added this package.
set -eu

package=$PWD
project=$(mktemp -d)
trap 'rm -rf "$project"' EXIT
cd "$project"
cp "$package/package.stet" .
stet add "$package" stage/dimmer

# Prints the Stet example that has this number.
example() {
  awk -v wanted="$1" '/^```/ { is_in = $0 == "```stet" && ++count == wanted; next } is_in' \
    "$package/README.md"
}

expect_output() {
  stet run "$1" > printed.txt
  printf "$2" | diff - printed.txt
}

if [ -n "$(example 3)" ]; then
  echo "README.md has an example that this script doesn't run."
  exit 1
fi

example 1 > first.stet
expect_output first.stet '0 32768\n255 4660\n'

# Four presses of the button, from two short of the last address that fits. With `fails nothing`, the
# example only compiles if no refusal, at any address, can get out of it.
cat > press.stet <<END
import stage/dimmer { Control, Fixture, Level, Receiver }

fn press(edit receiver: Receiver) fails nothing {
$(example 2 | sed 's/^./  &/')
}

fn main() {
  levels: List<Level> = [Level { coarse: 1 }, Level { coarse: 2, fine: 3 }]
  var receiver = Receiver.new(Fixture { levels, control: Control { channel: 4, commands: [] } }, 507)
  for _ in 0..4 {
    press(edit receiver)
    Console.print("{receiver.address}")
  }
}
END
expect_output press.stet '508\n509\n509\n509\n'
