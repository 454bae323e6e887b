// Which repairs are proposed for a gauge. detect.tests tries the rules on far more weather.
import server/scenarios { kill, start }
import ./helpers/api {
  accept_estimates, accept_first_repair, accept_weekends, column, Home, decisions_of, log_in,
  new_staff, offer_for, proposed, recommended, reject_repair, repair_path, repairs_of, runs_in,
  standing, upload, with_server,
}
import ./helpers/cases { Case, set_up, that_weekend, two_faults }
import ./helpers/rain { in_2020 }

with scenarios

test "repairs are proposed with their evidence, and change nothing by themselves" {
  with_server(() => {
    sam = new_staff(log_in("olive"), "sam")
    farm = set_up(sam, two_faults).farm
    listed = repairs_of(sam, farm)
    expect listed.int_at("repairs.size") == 2 and listed.json_at("neighbours.0.km") == "11.1"
    expect listed.text_at("repairs.0.kind") == "weekend_total"
    expect listed.text_at("repairs.0.from") == "2025-06-28"
      and listed.text_at("repairs.0.to") == "2025-06-30"
    expect listed.text_at("repairs.1.kind") == "blanks_as_zero"
    expect sam.get(repair_path(farm, listed, 0)).json_at("days.0")
      == `{"date":"2025-06-28","before_mm":null,"after_mm":20.1,"nearby_mm":20.0}`
    expect column(sam, farm, "repaired_mm", that_weekend) == "null null 20.1"

    next = sam.get("/gauges/{farm}/repairs?limit=1").text_at("next")
    last_page = sam.get("/gauges/{farm}/repairs?limit=1&from={next}")
    expect last_page.text_at("repairs.0.kind") == "blanks_as_zero"
      and last_page.json_at("next") == "null"
    expect sam.get("/gauges/{farm}/repairs/other").status() == 404
    expect sam.get("/gauges/other/repairs").status() == 404
  })
}

const february_saturdays: [Str] = ["2020-02-01", "2020-02-08", "2020-02-15", "2020-02-22"]

test "a drier farm's weekend totals are spread, and aren't estimated as well" {
  (weekend, left) = each(("0 0 12", 0), ("_ _ 12", 2))
  with_server(() => {
    owner = log_in("olive")
    var farm = in_2020(6), nearby = in_2020(15)
    for saturday in february_saturdays {
      farm = farm.on(saturday, weekend)
      nearby = nearby.on(saturday, "30")
    }

    district = set_up(owner, Case { farm, nearby, quotes: [Home { daily_litres: 600 }] })
    expect proposed(owner, district.farm)
      == february_saturdays.map(saturday => "weekend_total {saturday} 12.0 0.0 0.0")

    tally = accept_weekends(owner, district.farm)
    expect tally.int_at("accepted") == 4 - left and tally.int_at("left") == left
    for _ in 0..left { accept_first_repair(owner, district.farm) }
    expect proposed(owner, district.farm) == [] and runs_in(offer_for(owner, district.farm)) == ""
    expect standing(owner, district.quote()) == "30000 366 0 0"
  })
}

test "a small total has to be too much for Monday alone, and enough for the weekend" {
  (nearby, farm, proposal) = each(
    ("20 0 2", "0 0 7.1", "weekend_total 2020-02-08 6.4 0.0 0.7"),
    ("20 0 2", "0 0 7", "blanks_as_zero 2020-02-08 null"),
    ("20 0 0", "0 0 6.4", "weekend_total 2020-02-08 6.4 0.0 0.0"),
    ("20 0 0", "0 0 6.3", "blanks_as_zero 2020-02-08 null"),
  )
  with_server(() => {
    owner = log_in("olive")
    district = set_up(owner, Case {
      farm: in_2020(6).on("2020-02-08", farm),
      nearby: in_2020(5).on("2020-02-08", nearby),
    })

    expect proposed(owner, district.farm) == [proposal]
  })
}

test "a fall that was written a day early doesn't settle a zero a fortnight later" {
  (later_fall, estimate) = each(("30", "28.8"), ("20", "19.2"))
  with_server(() => {
    owner = log_in("olive")
    district = set_up(owner, Case {
      farm: in_2020(6).on("2020-02-04", "24"),
      nearby: in_2020(5).on("2020-02-05", "20").on("2020-02-19", later_fall),
      quotes: [Home { daily_litres: 550 }],
    })

    expect proposed(owner, district.farm) == ["blanks_as_zero 2020-02-19 null"]

    accept_first_repair(owner, district.farm)
    expect proposed(owner, district.farm) == []
    offer = offer_for(owner, district.farm)
    expect runs_in(offer) == "2020-02-19 1x{estimate}"
    expect accept_estimates(owner, district.farm, offer).status() == 200
    expect recommended(owner, district.quote()) == "25000"
  })
}

test "a late reading explains as many of the falls before it as it has the rain for" {
  (late_reading, proposals) = each<(Str, List<Text>)>(
    ("24", ["blanks_as_zero 2020-02-05 null"]),
    ("25", []),
    ("9.9", ["blanks_as_zero 2020-02-05 null {"0.0 ".repeat(13)}null"]),
  )
  with_server(() => {
    owner = log_in("olive")
    district = set_up(owner, Case {
      farm: in_2020(6).on("2020-02-21", late_reading),
      nearby: in_2020(5).on("2020-02-05", "30").on("2020-02-19", "20"),
    })

    expect proposed(owner, district.farm) == proposals
  })
}

test "a zero whose rain was in a weekend total stays 0 once that's spread" {
  with_server(() => {
    owner = log_in("olive")
    district = set_up(owner, Case {
      farm: in_2020(6).on("2020-06-05", "0 _ _ 36"),
      nearby: in_2020(5).on("2020-06-05", "15 5 5 5"),
      quotes: [Home { daily_litres: 550 }],
    })

    expect proposed(owner, district.farm) == ["weekend_total 2020-06-06 12.0 12.0 12.0"]
    expect accept_weekends(owner, district.farm).body == `{"accepted":1,"left":0}`
    expect column(owner, district.farm, "repaired_mm", "?from=2020-06-05&to=2020-06-08")
      == "0.0 12.0 12.0 12.0"
    expect proposed(owner, district.farm) == []

    kill()
    start([])
    expect proposed(owner, district.farm) == [] and runs_in(offer_for(owner, district.farm)) == ""
  })
}

test "a blank is still proposed once the weekend after it is accepted" {
  with_server(() => {
    owner = log_in("olive")
    district = set_up(owner, Case {
      farm: in_2020(6).on("2020-02-21", "0 _ _ 0 0 24"),
      nearby: in_2020(5).on("2020-02-21", "20 0 0 0 20 0"),
      quotes: [Home { daily_litres: 460 }],
    })

    expect proposed(owner, district.farm)
      == ["blanks_as_zero 2020-02-21 null", "weekend_total 2020-02-22 0.0 0.0 0.0"]
    blank = repairs_of(owner, district.farm).text_at("repairs.0.id")
    expect accept_weekends(owner, district.farm).body == `{"accepted":1,"left":0}`
    expect proposed(owner, district.farm) == ["blanks_as_zero 2020-02-21 null"]
    expect repairs_of(owner, district.farm).text_at("repairs.0.id") == blank
    expect recommended(owner, district.quote()) == "30000"

    accept_first_repair(owner, district.farm)
    offer = offer_for(owner, district.farm)
    expect runs_in(offer) == "2020-02-21 1x19.2"
      and accept_estimates(owner, district.farm, offer).status() == 200
    expect recommended(owner, district.quote()) == "25000"
  })
}

test "a total that's been spread no longer explains the zeros on each side of it" {
  with_server(() => {
    owner = log_in("olive")
    district = set_up(owner, Case {
      farm: in_2020(6).on("2020-02-06", "0 0 0 0 36 0"),
      nearby: in_2020(5).on("2020-02-06", "20 0 30 0 0 20"),
    })

    expect proposed(owner, district.farm) == ["weekend_total 2020-02-08 36.0 0.0 0.0"]
    accept_first_repair(owner, district.farm)
    expect proposed(owner, district.farm)
      == ["blanks_as_zero 2020-02-06 null", "blanks_as_zero 2020-02-11 null"]
  })
}

test "a rejected blank comes back inside a longer one, and its rejection stays" {
  with_server(() => {
    owner = log_in("olive")
    farm = set_up(owner, Case { farm: in_2020(6).on("2020-06-10", "0") }).farm
    expect reject_repair(owner, farm, repairs_of(owner, farm), 0).text_at("kind")
      == "blanks_as_zero"
    expect proposed(owner, farm) == []

    expect upload(owner, farm, "2020-06-11,0", "?replace=true").status() == 200
    expect proposed(owner, farm) == ["blanks_as_zero 2020-06-10 null null"]
    expect decisions_of(owner, farm).json_at("decisions.0.is_withdrawn") == "false"
  })
}
