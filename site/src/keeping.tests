import json
import ./complex { Settings }
import ./generated_complexes { Sketch, busy, drawn }
import ./outlook { Outlook }
import ./sample { sample }
import ./search { best_plan }

fn check_turning_on(complex: Complex) {
  plan = best_plan(complex)
  kept = with_sites_kept(complex, plan)
  expect best_plan(kept) == plan
  for _, period in complex.periods.by_id {
    expect Outlook(kept, period, plan).sites == Outlook(complex, period, plan).sites
  }

  expect json.try_decode<Complex>(json.encode(kept)) == kept
}

test "keeping the sites changes no site, walk, bin count or forecast" (sketch: Sketch) {
  check_turning_on(drawn(sketch))
}

test "keeping a busy drawing's sites changes no site, walk, bin count or forecast" (seed: u32) {
  check_turning_on(busy(seed))
}

// These columns, rows and bins were recorded before sites could be kept.
test "with its sites not kept, the sample gets its recorded plans at 550, 650 and 700 g" {
  plans = [550, 650, 700].map(household_grams => {
    plan = best_plan(Complex { ..sample(), settings: Settings { household_grams } })
    plan.sites.map(site => "{site.spot.x},{site.spot.y}:{site.bins}").join(" ")
  })

  expect plans == [
    "15,8:4 44,8:5 17,21:3 44,21:3 15,34:3 44,34:4",
    "16,8:5 44,8:5 17,21:3 44,21:4 15,34:3 44,34:4",
    "15,8:4 23,8:3 44,8:5 17,21:3 44,21:4 15,34:4 44,34:4",
  ]
}
