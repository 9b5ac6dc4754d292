// The weight bands in which sea bass are sold.

// A band runs from its own weight up to, but not including, the next band's.
pub table Band | label: Str  | from_grams: Int {
  from_0       | "0-200"     | 0
  from_200     | "200-300"   | 200
  from_300     | "300-400"   | 300
  from_400     | "400-600"   | 400
  from_600     | "600-800"   | 600
  from_800     | "800-1000"  | 800
  from_1000    | "1000-1500" | 1000
  from_1500    | "1500+"     | 1500
}

// In JSON and in the database, a band goes by its label.
pub Band is Shown {
  fn text(self) -> Text { @label }
}

pub Band is FromText {
  misfit = "must be a weight band, such as 400-600"
  fn read(text: Str) -> Band? { Band.all.first_where(band => band.label == text) }
}

pub const band_count = 8
expect Band.all.size == band_count

// A number of fish for each band, from the lightest.
pub type ByBand = [Int; band_count]

// The bands that have any fish, for a reply.
pub fn labeled(fish: ByBand) -> Map<Band, Int> {
  claim every band: Band { fish_in(result, band) == fish[Int(band)] }

  Map.of(Band.all.filter(band => fish[Int(band)] != 0), band => (band, fish[Int(band)]))
}

pub spec fn fish_in(by_label: Map<Band, Int>, band: Band) -> Int { by_label.get(band) else 0 }

// What a reader of a reply would take it to mean.
pub spec fn unlabeled(by_label: Map<Band, Int>) -> ByBand {
  [
    fish_in(by_label, :from_0),
    fish_in(by_label, :from_200),
    fish_in(by_label, :from_300),
    fish_in(by_label, :from_400),
    fish_in(by_label, :from_600),
    fish_in(by_label, :from_800),
    fish_in(by_label, :from_1000),
    fish_in(by_label, :from_1500),
  ]
}

pub fn add(a: ByBand, b: ByBand) -> ByBand {
  var total = a
  for band in 0..band_count { total[band] += b[band] }
  total
}

pub fn subtract(a: ByBand, b: ByBand) -> ByBand {
  var left = a
  for band in 0..band_count { left[band] -= b[band] }
  left
}

// The fish in one cage, order or harvest. The largest cages hold about a million.
pub type Fish = Int where 0 <= it <= 10_000_000

// One fish's weight. The heaviest sea bass on record weighed about 12 kg.
pub type Grams = Int where 1 <= it <= 20_000

pub spec fn Band.holds(self, weight: Int) -> Bool {
  @from_grams <= weight and every other: Band { not (@from_grams < other.from_grams <= weight) }
}

pub fn Band.of_weight(weight: Grams) -> Band {
  claim result.holds(weight)

  Band.all.last_where(band => band.from_grams <= weight) else panic("the first band starts at 0")
}

expect Band.of_weight(1).label == "0-200"
expect Band.of_weight(399).label == "300-400"
expect Band.of_weight(400).label == "400-600"
expect Band.of_weight(20_000).label == "1500+"

test "each label gives its band's weights" {
  at = each(1..band_count)
  expect Band.all[at - 1].label == "{Band.all[at - 1].from_grams}-{Band.all[at].from_grams}"
}
