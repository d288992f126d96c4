// The best price that's known for each station, filed so that the cheapest can be found at once.
import ./pieces { Move }
import ./stations { StationIndex, station_count }

// A way to get to a station: its whole price, and its last move.
pub data Bid { price: Size, from: StationIndex, move: Move }

// There's a bucket for each price. A station that gets a better bid is left in its old one too.
pub type Bids { pub readonly best: List<Bid?>, buckets: List<List<StationIndex>> = [] }
  where best.size == station_count
  claim every index: StationIndex {
    if @best[index] is some(bid) { bid.price < @buckets.size and @buckets[bid.price].has(index) }
  }

pub fn Bids.new() -> Bids {
  claim every index: StationIndex { result.best[index] is none }

  Bids { best: List<Bid?>.filled(station_count, none) }
}

pub spec fn Bids.has_at_most(self, index: StationIndex, price: Int) -> Bool {
  @best[index] is some(bid) and bid.price <= price
}

// Every bid so far has been under this.
pub spec fn Bids.ceiling(self) -> Int { @buckets.size }

// Keeps the bid if it beats the best so far.
pub fn Bids.offer(edit self, to: StationIndex, bid: Bid) {
  claim @best[to] == if (old self).has_at_most(to, bid.price) { (old self).best[to] } else { bid }
  claim every other: StationIndex { other == to or @best[other] == (old self).best[other] }
  claim @ceiling() <= max(old @ceiling(), bid.price + 1)

  if @best[to] is some(rival) and rival.price <= bid.price { return }
  while @buckets.size <= bid.price { @buckets.push([]) }
  @buckets[bid.price].push(to)
  @best[to] = bid
}

pub fn Bids.stations_priced(self, price: Size) -> List<StationIndex> {
  claim every index: StationIndex { result.has(index) == (@best[index]?.price == price) }

  bucket = @buckets.get(price) else return []
  bucket.filter(index => @best[index]?.price == price)
}

// Whether no bid has ever been as high as this.
pub fn Bids.are_all_under(self, price: Size) -> Bool {
  claim if result {
    every index: StationIndex {
      if @best[index] is some(bid) { bid.price < price }
    }
  }

  price >= @buckets.size
}
