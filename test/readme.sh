#!/bin/sh
# Runs README.md's examples as they're shown, in the new project that its own commands make.
set -eu

package=$PWD
project=$(mktemp -d)
trap 'rm -rf "$project"' EXIT
cd "$project"

# Prints the example in this language that has this number.
example() {
  awk -v language="$1" -v wanted="$2" \
    '/^```/ { is_in = $0 == "```" language && ++count == wanted; next } is_in' "$package/README.md"
}

expect_output() {
  stet run > printed.txt
  printf "$1" | diff - printed.txt
}

if [ -n "$(example stet 3)$(example sh 2)" ]; then
  echo "README.md has an example that this script doesn't run."
  exit 1
fi

eval "$(example sh 1 | sed 's|PATH/TO/THIS/FOLDER|"$package"|')"
example stet 1 > src/main.stet
expect_output '0 32768\n255 4660\n'

# Four presses of the button, from two short of the last address that fits. With `fails nothing`, the
# example only compiles if no refusal, at any address, can get out of it.
cat > src/main.stet <<END
import stage/dimmer { Control, Fixture, Level, Receiver }

fn press(edit receiver: Receiver) fails nothing {
$(example stet 2 | sed 's/^./  &/')
}

fn main() {
  levels: List<Level> = [Level { coarse: 1 }, Level { coarse: 2, fine: 3 }]
  var receiver = Receiver.new(Fixture { levels, control: Control { channel: 4, commands: [] } }, 507)
  for _ in 0..4 {
    press(edit receiver)
    Console.print("{receiver.address}")
  }
}
END
expect_output '508\n509\n509\n509\n'
