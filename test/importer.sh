#!/bin/sh
# Tries the package from a program that has added it, as README.md says to. Nothing inside this
# project can stand in for that, since the compiler allows a package more than it allows its users.
set -eu

package=$PWD
scratch=$(mktemp -d)
trap 'rm -rf "$scratch"' EXIT

stet new "$scratch/desktop" tool empty
cd "$scratch/desktop"
stet add "$package" gpu/unhang

# Prints one of the project's files, with its imports written as a user would write them.
as_user() {
  sed -e 's|^import \.\./unhang|import gpu/unhang|' -e 's|^import \.\./|import gpu/unhang/|' "$1"
}

# Prints README.md's nth block of code in the given language.
readme_block() {
  awk -v fence="\`\`\`$1" -v wanted="$2" '
    /^```/ { is_inside = $0 == fence && ++count == wanted; next }
    is_inside' "$package/README.md"
}

# Whatever the demo and the tests in tests/ do with the package, a user has to be able to do.
mkdir demo tests
for file in "$package"/demo/main.stet "$package"/tests/*.tests; do
  as_user "$file" > "${file#"$package"/}"
done

stet check
stet test tests/printing.tests

# README.md's first example prints what it says.
readme_block stet 1 > src/main.stet
stet run > printed
readme_block text 1 | diff - printed

# Its others are fragments, so they go in a program. A new one has to be added here.
[ -z "$(readme_block stet 4)" ]
cat > src/main.stet <<END
import gpu/unhang { Buffer, Driver, Job, OffenceLimit }
import gpu/unhang/device { Accelerator }
import gpu/unhang/simulator { Lab, Simulator, Work }

fn draw_on_processor(_window: Buffer) { Console.print("drawn") }

fn main() {
  with Accelerator, Lab = Simulator.new() {
    var driver = Driver(patience: 10ms)
$(readme_block stet 2 | sed 's/^/    /')
    window = driver.add_buffer()
    faulty = Lab.load(Work { length: 100, fault: :stalls_at(40) })
    _ = driver.submit(game, Job { engine: :drawing, commands: faulty, writes: [window] })

    while driver.unfinished() > 0 {
      Lab.advance(1ms)
      if driver.poll(Lab.now()) is some(recovery) {
        Log.line("{recovery}")
        Console.print("{recovery}")
      }

$(readme_block stet 3 | sed 's/^/      /')
    }

    Console.print("spoiled: {driver.spoiled_by(window) is not none}")
  }
}
END

account=$(readme_block text 2)
stet build
tmp/main > printed 2> logged
printf '%s\n' "$account" 'drawn' 'spoiled: false' | diff - printed
printf '%s\n' "$account" | diff - logged
