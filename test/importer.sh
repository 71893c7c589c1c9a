#!/bin/sh
# Adds the package to a new program, as the README says to, and releases that program. A user's
# release has none of this project's saved proofs, so it can fail where this project's passes.
set -eu

package=$PWD
folder=$(mktemp -d)
trap 'rm -rf "$folder"' EXIT
cd "$folder"
stet new . tool empty
stet add "$package" travel/rankjoin

cat > src/main.stet <<'END'
import time { Date }
import travel/rankjoin { Kind, Offer, RankJoin, Stay, Trip }

// Every list has the same two offers, one to a page.
fn fetch(_list: Kind, from: Int) -> List<Offer> {
  day = Date { year: 2027, month: 6, day: 5 }
  stay = Stay { destination: 1, start: day, end: day }
  match from {
    0 => [Offer { id: 1, stay, price: 1.00 }]
    1 => [Offer { id: 2, stay, price: 1.25 }]
    else => []
  }
}

// This is the README's loop.
fn search_in_pages() -> List<Trip> {
  var join = RankJoin.new(), trips = List<Trip>()
  while trips.size < 10 {
    match join.step() {
      :trip(trip) => trips.push(trip)
      :needs(list) => {
        page = fetch(list, join.offers_read(list))
        if page.is_empty() { join.close(list) } else { join.add_page(list, page) }
      }
      :done => break
    }
  }

  trips
}

fn main() { Console.print(search_in_pages().map(trip => trip.total.text()).join(" ")) }
END

stet release
test "$(out/main)" = "3.00 3.25 3.25 3.25 3.50 3.50 3.50 3.75"
