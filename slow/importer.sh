#!/bin/sh
# Adds the package to a new program that makes each of its calls. Some guards are proved again in
# each such program, where the package's own proofs don't cover them, so this checks that it gets no
# warning about the package and is fit to release.
# It takes over a minute, so the gate leaves it out. Run it from the top folder after any change.
set -e
package=$PWD
work=$(mktemp -d)
trap 'rm -rf "$work"' EXIT
stet new "$work/user" tool empty > /dev/null
cd "$work/user"
stet add "$package" local/interleave > /dev/null
rm -f src/main.tests
cat > src/main.stet <<'END'
import local/interleave { Region, Request }

fn main() {
  var region = Region(4096), buffer = [u8(0); 2]
  view = region.resize(region.allocate(Request { run: 2, stride: 8, count: 2 }), 3)
  region.write(view, "L1L2L3")
  region.run(view, 2).fill('!')
  region.read_into(view, edit buffer, 1)
  Console.print(region.read(view).utf8_lossy() + buffer.utf8_lossy())
  region.free(view)
  Console.print("{region.has(view)} {region.stretches().size} {region.bytes().size}")

  var other = Region(4096, label: -5)
  foreign = other.allocate(Request { run: 2, stride: 8, count: 3 })
  Console.print("{other.label()} {foreign.label()} {other.has(view)}")
  Console.print("{other.clear()} {other.has(foreign)}")
}
END

stet check -v > "$work/report" 2>&1
if grep 'warning:' "$work/report"; then exit 1; fi
stet prove
test "$(stet run src/main.stet)" = "L1L2!!L2
false 0 4096
-5 -5 false
1 false"
