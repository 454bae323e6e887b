// The JSON that the routes of several subjects send or read.
import json { Json }
import ../../history { Change }
import ../../sizing { Recommendation }
import ../../tank { Litres }

type WhyNone = no_size_is_enough | too_few_readings | too_many_missing_days

pub data RecommendationView { tank_litres: Litres?, why_none: WhyNone? }
pub RecommendationView is Json { writes_null = true }

pub fn RecommendationView.new(recommendation: Recommendation) -> RecommendationView {
  claim result.shows(recommendation)

  match recommendation {
    :tank(litres) => RecommendationView { tank_litres: litres, why_none: none }
    :no_size_is_enough => RecommendationView { tank_litres: none, why_none: :no_size_is_enough }
    :too_few_readings => RecommendationView { tank_litres: none, why_none: :too_few_readings }
    :too_many_missing_days => RecommendationView {
      tank_litres: none,
      why_none: :too_many_missing_days,
    }
  }
}

pub spec fn RecommendationView.shows(self, recommendation: Recommendation) -> Bool {
  match (@tank_litres, @why_none) {
    (some(litres), none) => recommendation == :tank(litres)
    (none, some(:no_size_is_enough)) => recommendation is :no_size_is_enough
    (none, some(:too_few_readings)) => recommendation is :too_few_readings
    (none, some(:too_many_missing_days)) => recommendation is :too_many_missing_days
    else => false
  }
}

pub data ChangeView is Json {
  quote: Text,
  customer: Text,
  before: RecommendationView,
  after: RecommendationView,
}

pub fn ChangeView.new(change: Change) -> ChangeView {
  claim result.shows(change)

  ChangeView {
    quote: change.quote,
    customer: change.customer,
    before: RecommendationView(change.before),
    after: RecommendationView(change.after),
  }
}

pub spec fn ChangeView.shows(self, change: Change) -> Bool {
  @quote == change.quote
    and @customer == change.customer
    and @before.shows(change.before)
    and @after.shows(change.after)
}

// The token of the preview that the owner saw, for a repair or for estimates.
pub data Acceptance is Json { preview: Text }
