import ./helpers { oak_on }

fn news_on(day: Int) -> Text { news_of(oak_on(day, [:green, :green, :gold]), false) }

expect news_on(74) == "The picture ripens in 1 day."
expect news_on(75) == "The ripe days are here, and there are holes to fill."
expect news_on(80) == "The picture is thinning. 2 acorns hold on."
expect news_on(200) == "3 fallen acorns are waiting for spring."
expect news_on(201) == "1 fallen acorn has sprouted."
expect news_on(365 + 201) == "1 fallen acorn has sprouted."
expect news_of(Oak(), true).starts_with("This oak is bare.")

expect [74, 75, 200, 201].map(day => next_milestone(day)) == [:ripening, :spring, :spring, :harvest]
