#!/bin/sh
# A program that imports the package proves again whichever of its claims it relies on, with less
# taken for granted than here. This checks that one can, even if it has no rules of its own.
set -e
package=$(pwd)
folder=$(mktemp -d)
trap 'rm -rf "$folder"' EXIT
cd "$folder"
stet new . tool empty
stet add "$package" local/dirichlet
rm -f src/main.tests
cat > src/main.stet <<'END'
import local/dirichlet { Function, Number }

fn inverse_at(f: Function, n: Int) -> Number {
  claim fails == (n < 1 or not f.is_known_at(n) or not f.first.is_unit())

  f.inverse().at(n)
}

fn cube(f: Function) -> Function {
  claim result.first_values(1)[0] == f.first.value().power(3)

  f.convolution_power(3)
}

fn doubled(f: Function) -> Function {
  claim result.first_values(3)[2] == 2 * f.first_values(3)[2]

  f.times(Number(2))
}

fn main() {
  totient = dirichlet.totient()
  Console.print("{inverse_at(totient, 8)} {totient.values(8)} {totient.total(800)}")
  Console.print("{cube(totient).values(8)} {doubled(totient).values(8)}")

  var calls = 0
  sum = totient.sum_over_quotients([4, 6], quotients => {
    calls += 1
    totient.totals_at_quotients(4).total(quotients[0])
  })

  Console.print("{sum} {calls}")
}
END
stet prove
