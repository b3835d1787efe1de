// Finds the smallest numbers that keep to some linear limits, by the dual simplex method. It starts
// with all of them at zero, and mends one broken limit at a time, in the cheapest way. Unlike a
// search that goes downhill, it can't be trapped in a corner.

// These allow for the error of floating point, once a limit is scaled to a largest weight of 1.
const least_weight = 1e-7
const allowed_error = 1e-4

// This only guards against going round in circles. One pivot for each limit is usually plenty.
const max_pivots_per_limit = 20

// The numbers, each times its weight, have to add up to between `low` and `high`.
pub data Limit { weights: List<F64>, low: F64, high: F64 }

fn Limit.scaled(self) -> Limit {
  var largest = 0.0
  for weight in @weights { largest = max(largest, weight.abs()) }

  Limit {
    weights: @weights.map(weight => weight / largest),
    low: @low / largest,
    high: @high / largest,
  }
}

fn Limit.is_kept_by(self, numbers: [F64]) -> Bool {
  var total = 0.0
  for i, weight in @weights { total += weight * numbers[i] }

  @low - allowed_error <= total <= @high + allowed_error
}

// A quantity's value, and how it would change with each of the variables that are now held at zero.
data Row { value: F64, weights: List<F64> }

// At first, those variables are each number's rise and its fall, so that none can be negative.
fn Row.new(value: F64, weights: [F64]) -> Row {
  Row { value, weights: weights + weights.map(weight => -weight) }
}

// Rewrites the row without that column's variable, given the variable's own row.
fn Row.substitute(edit self, column: Size, variable: Row) {
  share = replace(edit @weights[column], 0.0)
  if share == 0.0 { return }
  @value += share * variable.value
  for i, weight in variable.weights { @weights[i] += share * weight }
}

type Tableau {
  variables: List<Row>,  // Those that aren't held at zero. At first, the room left by each limit.
  numbers: List<Row>,
  cost: Row,  // The total of the rises and falls.
}

fn Tableau.new(count: Size, limits: [Limit]) -> Tableau {
  var variables = List<Row>()
  for limit in limits {
    variables.push(Row(-limit.low, limit.weights))
    variables.push(Row(limit.high, limit.weights.map(weight => -weight)))
  }

  numbers = List.filled_by(count, i => {
    Row(0.0, List.filled_by(count, other => if other == i { 1.0 } else { 0.0 }))
  })

  Tableau { variables, numbers, cost: Row { value: 0.0, weights: List.filled(2 * count, 1.0) } }
}

// Returns the column that raises this row at the least cost, or none if nothing can raise it.
fn Tableau.cheapest_way_to_raise(self, row: Row) -> Size? {
  var cheapest: Size? = none, least_price = F64.infinity()
  for column, weight in row.weights {
    if weight < least_weight { continue }

    // Of the columns that cost nothing, this favors the heaviest, which adds the least error.
    price = max(@cost.weights[column], least_weight) / weight
    if price < least_price { (cheapest, least_price) = (column, price) }
  }

  cheapest
}

// Raises a column's variable until a row's is zero. The two then change places.
fn Tableau.pivot(edit self, row: Size, column: Size) {
  Row { value, weights } = copy @variables[row]
  lead = weights[column]
  var raised = Row { value: -value / lead, weights: weights.map(weight => -weight / lead) }
  raised.weights[column] = 1.0 / lead

  for edit each in @variables { each.substitute(column, raised) }
  for edit each in @numbers { each.substitute(column, raised) }

  @cost.substitute(column, raised)
  @variables[row] = raised
}

// Returns that many numbers that keep to all the limits, with the least total size. Returns none if
// there are no such numbers. Each limit needs a weight that isn't zero.
pub fn smallest_within(count: Size, limits: [Limit]) -> List<F64>? {
  require limits.all(limit => limit.weights.size == count)

  scaled = limits.map(limit => limit.scaled())
  var tableau = Tableau(count, scaled)
  for _ in 0..max_pivots_per_limit * limits.size {
    worst = tableau.variables.find_min_by(row => row.value) else panic("there's a limit")
    if tableau.variables[worst].value > -allowed_error / 2.0 { break }
    tableau.pivot(worst, try tableau.cheapest_way_to_raise(tableau.variables[worst]))
  }

  // Errors add up as the rows are rewritten, so the limits themselves have the last word.
  numbers = tableau.numbers.map(row => row.value)
  if scaled.all(limit => limit.is_kept_by(numbers)) { numbers } else { none }
}
