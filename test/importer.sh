#!/bin/sh
# Follows README.md from an empty folder. Then it gives that program every public call to make, and
# releases it.
#
# A user's release has none of this project's saved proofs, so a search that passes here could fail
# there, where the user can't mend it.
set -eu

package=$PWD
folder=$(mktemp -d)
trap 'rm -rf "$folder"' EXIT
cd "$folder"

# Prints the README's block of one language, from the section on getting started.
example() {
  sed -n '/^## Getting started/,/^## /p' "$package/README.md" |
    sed -n "/^\`\`\`$1/,/^\`\`\`\$/p" | grep -v '^```'
}

eval "$(example sh | sed 's|PATH/TO/RANKJOIN|"$package"|')"
example stet > src/main.stet
test "$(stet run)" = "$(example text)"

# This is the README's example of the options.
example stet | sed 's|RankJoin.new()|RankJoin.new(max_per_stay: 1, budget: 430.00)|' > src/main.stet
test "$(stet run)" = "$(example text | head -n 1)"

cat > src/main.stet <<'END'
import time { Date }
import travel/rankjoin { Budget, Kind, Offer, RankJoin, Stay, Trip, TripLimit }

// Every list has the same two offers, one to a page.
fn fetch(_list: Kind, from: Int) -> List<Offer> {
  day = Date { year: 2027, month: 6, day: 5 }
  stay = Stay { destination: 1, start: day, end: day }
  match from {
    0 => [Offer { id: 1, stay, price: 1.00 }]
    1 => [Offer { id: 2, stay, price: 1.25 }]
    else => []
  }
}

// This is the README's loop.
fn search_in_pages() -> List<Trip> {
  var join = RankJoin.new(), trips = List<Trip>()
  while trips.size < 10 {
    match join.step() {
      :trip(trip) => trips.push(trip)
      :needs(list) => {
        page = fetch(list, join.offers_read(list))
        if page.is_empty() { join.close(list) } else { join.add_page(list, page) }
      }
      :done => break
    }
  }

  trips
}

data TooFar {}

fn search_singly(budget: Budget, max_per_stay: TripLimit?) -> List<Trip> {
  // claim if succeeds { result.size <= 10 }

  var join = RankJoin.new(max_offers: 100, seed: 1, max_per_stay: max_per_stay, budget: budget)
  var drawn = [0, 1, 0], trips = List<Trip>()
  for offer in fetch(:room, 0) {
    if not join.is_closed(:room) { join.add(:room, offer) }
  }

  while trips.size < 10 and join.lowest_possible() is not none {
    trip = join.next(list => {
      if drawn[Int(list)] > 2 { fail TooFar {} }
      drawn[Int(list)] += 1
      fetch(list, drawn[Int(list)] - 1).first()
    }) else break

    trips.push(trip)
  }

  trips
}

fn show(trips: [Trip]) { Console.print(trips.map(trip => trip.total.text()).join(" ")) }

fn main() {
  show(search_in_pages())
  show(search_singly(3.25, none))
  show(search_singly(3.25, 2))
}
END

release() {
  stet release > release.txt 2>&1 || { cat release.txt; exit 1; }
  test "$(out/main)" = "3.00 3.25 3.25 3.25 3.50 3.50 3.50 3.75
3.00 3.25 3.25 3.25
3.00 3.25"
}

# A program with no claims of its own has nothing to prove.
release
if grep '^Proved .* claims' release.txt; then
  echo 'The release had to prove claims of the package. Does a pub fn have a `proved require`?'
  exit 1
fi

# One that makes a claim about a search has to prove some of the package's again, and can.
sed 's|// claim|claim|' src/main.stet > claiming.txt
mv claiming.txt src/main.stet
release
grep '^Proved .* claims' release.txt
