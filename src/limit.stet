// The limit that keeps wards about equal in population.
import ./census { Census }
import ./wards { ward_count }

// The limits that the player may ask for. An election's can be wider.
pub type Percent = Int where 10 <= it <= 50, "must be a whole percent from 10 to 50"

// Each ward's households have to be within this percent of an equal share, by this census.
pub data Limit { census: Census, percent: Int }

// The rule itself, with no rounding: within `percent` of a twelfth of the city, ends included.
pub spec fn Limit.is_near_share(self, households: Int) -> Bool {
  city = @census.households.sum()
  100 * (12 * households - city).abs() <= @percent * city
}

pub fn Limit.fewest(self) -> Int {
  (@census.total() * (100 - @percent)).ceil_div(100 * ward_count)
}

pub fn Limit.most(self) -> Int {
  (@census.total() * (100 + @percent)).floor_div(100 * ward_count)
}

pub fn Limit.allows(self, households: Int) -> Bool {
  claim result == @is_near_share(households)

  @fewest() <= households <= @most()
}
