import json
import test_tabs { css, open_blank_tab }
import ./example_complexes { in_2027 }
import ./sample { sample }
import ./page_steps { notes, open_file, show_periods }

test "an older drawing loses nothing, and its season becomes a period" (older: ComplexV1) {
  written = json.encode(older)
  complex = json.try_decode<Complex>(written) else panic("it doesn't open")
  expect complex.periods.by_id.values().map(period => period.name)
    == if older.season is none { [] } else { ["Kimchi season"] }
  season = complex.periods.by_id.get(0).map(period => Season {
    start: period.start,
    days: period.days,
    extra: period.extra,
    spare_bins: period.spare_bins,
    most_at_a_site: period.most_at_a_site,
  })

  expect with_season(complex, season) == older and not complex.keeps_sites()
  expect json.try_decode<Complex>(json.encode(complex)) == complex
}

// Reads the fields that the two versions share by their names.
fn with_season(complex: Complex, season: Season?) -> ComplexV1 {
  shared = json.try_decode<ComplexV1>(json.encode(complex).replace(`"stet_version":2,`, ""))
  ComplexV1 { ..(shared else panic("they differ")), season }
}

test "the remembered layout and the kept sites are read and saved under their first names" {
  fields = `"kept_layout":[{"x":1,"y":2}],"agreed_sites":[{"x":3,"y":4}]}`
  complex = Complex { remembered_layout: [Spot(1, 2)], kept_sites: Set.of([Spot(3, 4)]) }
  expect json.encode(complex).ends_with(fields)
  expect json.try_decode<Complex>(`{"stet_version":2,` + fields) == complex
  expect json.try_decode<Complex>(`{"kept_layout":[{"x":1,"y":2}]}`)
    == Complex { remembered_layout: [Spot(1, 2)] }
}

test "an older season has the same forecast, from the browser or from a file" with test_tabs {
  older = json.encode(with_season(sample(), Season { start: in_2027(11, 20), extra: 100 }))
  tab = open_blank_tab()
  is_file = each(true, false)
  if not is_file { tab.store(:local, "complex", older) }
  tab.visit("/")
  if is_file {
    open_file(tab, (`{"bin_sites_complex":` + older + "}").bytes)
  }

  show_periods(tab)
  expect tab.texts(css("#map .extras")) == ["+2", "+2", "+2", "+1", "+1"]
  expect notes(tab)[0] == "Sites B, C, E and F overflow."
}
