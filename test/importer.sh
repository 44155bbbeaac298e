#!/bin/sh
# A program that imports the package proves again whichever of its claims it relies on, with less
# taken for granted than here. This checks that one can, even if it has no rules of its own.
set -e
package=$(pwd)
folder=$(mktemp -d)
trap 'rm -rf "$folder"' EXIT
cd "$folder"
stet new . tool empty
stet add "$package" local/dirichlet
rm -f src/main.tests
cat > src/main.stet <<'END'
import local/dirichlet { Function, Number }

fn inverse_at(f: Function, n: Int) -> Number {
  claim fails == (n < 1 or not f.is_known_at(n) or not f.first.is_unit())

  f.inverse().at(n)
}

fn cube(f: Function) -> Function {
  claim result.first_values(1)[0] == f.first.value().power(3)

  f.convolution_power(3)
}

fn area(sides: [Int]) -> Number { Number(sides[0]).mul(Number(sides[1])) }

fn coprime_pairs(width: Int, height: Int) -> Number {
  claim if width < 1 { succeeds and result.value() == 0 }

  dirichlet.mobius().sum_over_quotients([width, height], area)
}

fn total_to_half(f: Function, n: Int) -> Number {
  claim if n >= 1 and not f.is_known_at(n) { fails }

  f.totals_at_quotients(n).total(n / 2)
}

fn main() {
  totient = dirichlet.totient()
  Console.print("{inverse_at(totient, 8)} {totient.values(8)} {totient.total(800)}")
  Console.print("{cube(totient).values(8)}")
  Console.print("{coprime_pairs(4, 6)} {total_to_half(totient, 100)}")
}
END
stet prove
