// The washes cover every finish and only narrow, once they're scaled to the columns of a chart.
part of raw

// The scales stay as they are all through a contest.
pub proof fn layout_holds_still(earlier: Oven, later: Oven, width: Width) {
  require later.names == earlier.names, later.opening == earlier.opening
  claim Layout(later, width) == Layout(earlier, width)
}

// The bar of any finish lies inside the wash, and fills all that's shown as set.
pub proof fn point_washes_cover(tally: Tally, finish: Finish, who: Size, layout: Layout) {
  require tally.allows(finish), who < tally.scores.size
  claim every column, stain in point_stains(tally.scores[who], tally.remaining.room(who), layout) {
    (if layout.reaches(finish.scores[who], column) { stain != :bare })
      and (if stain == :set { layout.fills(finish.scores[who], column) })
  }
}

// A column that's bare stays bare, and one that has set stays set.
pub proof fn point_washes_narrow(earlier: Tally, later: Tally, who: Size, layout: Layout) {
  require later.narrows(earlier), who < later.scores.size
  claim if point_stains(later.scores[who], later.remaining.room(who), layout) returns now {
    every column, was in point_stains(earlier.scores[who], earlier.remaining.room(who), layout) {
      if was is :bare | :set { now[column] == was }
    }
  }

  reach_only_narrows(earlier, later, who)
}

// A column is washed just when it shows a place that some finish leaves `who` in.
pub proof fn place_washes_cover(tally: Tally, who: Size, columns: Columns) {
  require who < tally.scores.size
  claim if spread(place_stains(tally, who), columns) returns stains {
    every column, stain in stains {
      (stain != :bare) == any index in 0..tally.scores.size {
        tally.can_finish(who, index + 1) and shows(column, columns, index, tally.scores.size)
      }
    }
  }
}

// A column that's bare stays bare.
pub proof fn place_washes_narrow(earlier: Tally, later: Tally, who: Size, columns: Columns) {
  require later.narrows(earlier), who < later.scores.size
  claim if spread(place_stains(earlier, who), columns) returns before
      and spread(place_stains(later, who), columns) returns now {
    every column, stain in before {
      if stain == :bare { now[column] == :bare }
    }
  }
}
