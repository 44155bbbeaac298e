#!/bin/sh
# The same as test/importer.sh, for the claims of sums over quotients and of kept totals. It takes
# a minute or more, since those rely on most of the package. Run it from the package's folder.
set -e
package=$(pwd)
folder=$(mktemp -d)
trap 'rm -rf "$folder"' EXIT
cd "$folder"
stet new . tool empty
stet add "$package" local/dirichlet
rm -f src/main.tests
cat > src/main.stet <<'END'
import local/dirichlet { Function, Number }

fn area(sides: [Int]) -> Number { Number(sides[0]).mul(Number(sides[1])) }

fn coprime_pairs(width: Int, height: Int) -> Number {
  claim if width < 1 { succeeds and result.value() == 0 }

  dirichlet.mobius().sum_over_quotients([width, height], area)
}

fn total_to_half(f: Function, n: Int) -> Number {
  claim if n >= 1 and not f.is_known_at(n) { fails }

  f.totals_at_quotients(n).total(n / 2)
}

fn main() {
  Console.print("{coprime_pairs(4, 6)} {total_to_half(dirichlet.totient(), 100)}")
}
END
stet prove
