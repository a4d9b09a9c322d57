import ../paint/color { Color }
import ../paint/miss { Miss }
import ../paint/recipe { Recipe, big_capacity }

// A target's recipe takes at most half of the big bucket, so even the small one has room to make up
// for a mistake.
pub const largest_batch = big_capacity / 2

// Yesterday's paint, and the color that lies round it on the wall. A target has no color but its
// recipe's, so there's no way to set one that can't be mixed.
pub data Target { recipe: Recipe, surround: Color } where 1 <= recipe.total() <= largest_batch

pub fn Target.color(self) -> Color { @recipe.color() }

// Only the color counts, and not how it was reached.
pub fn Target.accepts(self, mix: Recipe) -> Bool { mix.color().matches(@color()) }

pub fn Target.miss(self, mix: Recipe) -> Miss { Miss { mix: mix.color(), target: @color() } }
