// An offer's stock over time, indexed so that a claim needn't read every level.

pub data StockLevel { at: Moment, packs: PacksInStock }
pub type PacksInStock = Int where it >= 0

// Each level holds until the next one. Before the first, there's no stock.
pub type StockLevels = List<StockLevel>
  where every i in 1..it.size { it[i - 1].at < it[i].at }, "has to be in order of time"

// One span starts at each level. It's that level alone, or that level and the two equally long
// spans that follow it. So they nest as binary trees, which a search crosses in O(log n) steps.
pub type StockHistory { pub readonly levels: StockLevels, spans: List<Span> }
  claim @spans.size == @levels.size and every i, span in @spans { span.covers(@levels, i) }

// A run of `size` levels, none of which has more than `most_packs`.
data Span { size: Size, most_packs: PacksInStock }

spec fn Span.covers(self, levels: [StockLevel], start: Int) -> Bool {
  1 <= @size <= levels.size - start
    and every i in start..start + @size { levels[i].packs <= @most_packs }
}

pub StockHistory is Equal

pub StockHistory is StandIn {
  fn stand_in(self) -> StockLevels { @levels }
  fn from_stand_in(take levels: StockLevels) -> StockHistory? { StockHistory.new(levels) }
}

pub fn StockHistory.new(take levels: StockLevels) -> StockHistory {
  claim never panics
  claim result.levels == levels

  var spans = levels.map(level => Span { size: 1, most_packs: level.packs })
  for i in reverse 0..spans.size {
    if spans.get(i + 1) is some(left)
        and spans.get(i + 1 + left.size) is some(right)
        and left.size == right.size {
      spans[i] = Span {
        size: 1 + left.size + right.size,
        most_packs: max(levels[i].packs, max(left.most_packs, right.most_packs)),
      }
    }
  }

  StockHistory { levels, spans }
}

// Whether at least that many packs were in stock at that moment.
pub spec fn StockHistory.had(self, packs: Int, moment: Moment) -> Bool {
  any i in 0..@levels.size { @is_level_at(i, moment) and @levels[i].packs >= packs }
}

spec fn StockHistory.is_level_at(self, i: Int, moment: Moment) -> Bool {
  0 <= i < @levels.size
    and @levels[i].at <= moment
    and (i + 1 == @levels.size or moment < @levels[i + 1].at)
}

// Returns the first moment from `since` on at which at least that many packs were in stock.
internal fn StockHistory.first_moment_with(self, packs: Int, since: Moment) -> Moment? {
  claim if result is some(first) { since <= first and @had(packs, first) }
  claim every moment: Moment {
    if since <= moment and @had(packs, moment) { result is some(first) and first <= moment }
  }

  // A span or a level is passed over if it has too few packs, or if the next had already begun.
  var i = 0
  while i < @levels.size {
    invariant i <= @levels.size and every passed in 0..i {
      @levels[passed].packs < packs or @has_begun(passed + 1, since)
    }

    span = @spans[i]
    if span.most_packs < packs or @has_begun(i + span.size, since) {
      i += span.size
    } else if @levels[i].packs < packs or @has_begun(i + 1, since) {
      i += 1
    } else {
      return max(@levels[i].at, since)
    }
  }

  none
}

fn StockHistory.has_begun(self, i: Int, moment: Moment) -> Bool {
  @levels.get(i) is some(level) and level.at <= moment
}
